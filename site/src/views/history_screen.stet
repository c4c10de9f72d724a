// Every run, in a table that can be searched, sorted and saved as a spreadsheet.
import browser
import csv
import fields
import icons { Icon }
import extra/data_table { DataTable, column }
import ../desk
import ../rules/evidence
import ../rules/parts { Run }
import ./attempt { attempt }
import ./words

data Row {
  number: Int,
  returned: Text,
  battery: Text,
  scanner: Text,
  area: Text,
  charge_out: Int,
  charge_back: Int,
  minutes: Int,
  drain: F64?,
}

Row is fields.Fields

fn as_row(number: Int, run: Run) -> Row {
  Row {
    number,
    returned: words.date_and_clock(run.ended),
    battery: words.name(:battery(run.setup.battery)),
    scanner: words.name(:scanner(run.setup.scanner)),
    area: words.name(:area(run.setup.area)),
    charge_out: run.charge_out,
    charge_back: run.charge_back,
    minutes: run.minutes,
    drain: if evidence.can_be_fast(run) { evidence.drain_of(run) } else { none },
  }
}

pub view HistoryScreen() {
  live rows = List.filled_by(desk.site.runs.size, i => as_row(i, desk.site.runs[i])).reversed()
  live columns = [
    column("returned", "Returned"),
    column("battery", "Battery", filter: true),
    column("scanner", "Scanner", filter: true),
    column("area", "Work area", filter: true),
    column("charge_out", "Out", searchable: false),
    column("charge_back", "Back", searchable: false),
    column("minutes", "Used for", searchable: false),
    column("drain", "Drain (%/h)", searchable: false),
    data_table.actions_column("Delete"),
  ]
  live table = data_table.table(@rows, row => "{row.number}", @columns)

  <div class="screen">
    <DataTable table={@table} label="Runs" empty="No battery has come back from a scanner yet.">
      view buttons() {
        <button disabled={@rows.is_empty()} on.click={download(@table.matching_rows())}>
          <Icon name={icons.download}/>"Download CSV"
        </button>
      }
      view cell(row, field) {
        match field {
          "charge_out" => "{row.charge_out}%"
          "charge_back" => if row.charge_back == 0 {
            <span class="badge danger">"Died"</span>
          } else {
            "{row.charge_back}%"
          }
          "minutes" => "{words.duration(row.minutes)}"
          "drain" => "{row.drain?.to_fixed(1) else "Too short"}"
          "actions" => <DeleteButton row={row}/>
          else => "{@table.cell_text(row, field)}"
        }
      }
    </DataTable>
    <p class="muted small-print">
      "The diagnosis goes by the recent runs, up to {evidence.runs_per_battery} for each battery. Equipment that's idle keeps what its last ones showed. Delete one that was misread, and it's worked out again."
    </p>
  </div>
}

view DeleteButton(row: Row) {
  <button
    class="ghost icon small"
    aria-label="Delete the run of {row.battery} that ended {row.returned}"
    on.click={delete(row)}
  >
    <Icon name={icons.trash_2}/>
  </button>
}

fn delete(row: Row) {
  run = copy desk.site.runs[row.number]
  attempt(site => site.delete_run(run))
}

fn download(rows: [Row]) {
  var sheet = csv.Writer.for_people(',', [:general, :words, :words, :words])
  sheet.write_row(["Returned", "Battery", "Scanner", "Work area", "Out (%)", "Back (%)", "Minutes"])
  for row in rows {
    sheet.write_row([
      row.returned,
      row.battery,
      row.scanner,
      row.area,
      "{row.charge_out}",
      "{row.charge_back}",
      "{row.minutes}",
    ])
  }

  // Excel needs the byte-order mark to read names that aren't ASCII.
  Files.download(File(["\u{feff}{sheet.take_text()}"], "battery-runs.csv"))
}
