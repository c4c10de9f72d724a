// The sheet's row for each empty scanner, and what would come of its loan.
import ../desk
import ../rules/filling { Cut, Filled, Reason }
import ../rules/forecast
import ../rules/going_out { Entries, Row }
import ../rules/parts { BatteryId, ScannerId }
import ../rules/review { Review }
import ../rules/units { Percent }
import ./loan_fields { UntilField }
import ./outlook { LoanOutlook }
import ./sheet_table { ChargeField, Item, SheetTable }
import ./words

const columns: List<(Text, Text)> = [
  ("name", "Scanner"),
  ("battery", "Battery"),
  ("charge", "Charge (%)"),
  ("area", "Work area"),
  ("until", "Needed until"),
  ("outlook", "Outlook"),
]

data Choice { key battery: BatteryId, label: Text }

pub view ScannerRows(filled: Filled, edit entries: Entries, review: Review) {
  live choices = at_the_desk(filled)
  live items = List.filled_by(filled.entries.rows.size, at => {
    Item { at, name: words.name(:scanner(filled.entries.rows[at].loan.scanner)) }
  })

  fn choose(at: Size, battery: BatteryId?) {
    @entries.rows[at].battery = battery
    @entries.rows[at].charge = charge_of(battery, @entries, filled)
  }

  if filled.shift is none {
    <p class="muted">"No shift will be under way in 30 minutes, so nothing goes out."</p>
  }

  shift = filled.shift else return

  <h3>"For the shift from {words.when(shift.from)} to {words.clock(shift.until)}"</h3>
  if @items.is_empty() {
    <p class="muted">"No working scanner is empty, so nothing goes out."</p>
    return
  }

  <SheetTable label="Going out" items={@items} columns={columns}>
    view cell(item, field) {
      if field == "outlook" {
        // allow(old-index): The rows never move.
        <RowOutlook
          row={edit @entries.rows[item.at]}
          first={filled.entries.rows[item.at]}
          cuts={filled.cuts}
          review={review}
        />
      } else {
        // allow(old-index): The rows never move.
        <Cell
          scanner={item.name}
          field={field}
          row={edit @entries.rows[item.at]}
          choices={@choices}
          on.choose={choose(item.at, value)}
        />
      }
    }
  </SheetTable>
}

fn at_the_desk(filled: Filled) -> List<Choice> {
  var choices = List<Choice>()
  for id, battery in desk.site.batteries {
    if battery.place is :in_use(_) | :retired and not filled.returns.any(it => it.battery == id) {
      continue
    }

    label = if battery.place is :suspect { "{battery.name} (Suspect)" } else { battery.name }
    choices.push(Choice { battery: id, label })
  }

  choices
}

fn charge_of(battery: BatteryId?, entries: Entries, filled: Filled) -> Percent? {
  id = try battery
  if entries.spots.first_where(it => it.battery == id) is some(spot) { return spot.charge }
  forecast.charge_now(desk.site, filled.learned, id, desk.now.minute)
}

view Cell(scanner: Text, field: Text, edit row: Row, choices: List<Choice>, on.choose: BatteryId?) {
  if field == "name" { <strong>{scanner}</strong> }
  if field == "battery" {
    <select aria-label="Battery for {scanner}" value={@row.battery} on.change={on.choose(value)}>
      <option value="">"Nothing"</option>
      for choice in choices { <option value={choice.battery}>{choice.label}</option> }
    </select>
  }

  battery = @row.battery else return

  match field {
    "charge" => <ChargeField
      key={battery}
      battery={words.name(:battery(battery))}
      charge={edit @row.charge}
    />
    "area" => <select aria-label="Work area for {scanner}" value={edit @row.loan.area}>
      for id, area in desk.site.areas key id { <option value={id}>{area.name}</option> }
    </select>
    "until" => <UntilField
      aria-label="{scanner} is needed until"
      loan={@row.loan}
      on.change={@row.loan = value}
    />
    else => {}
  }
}

pub fn is_refused(row: Row, review: Review) -> Bool {
  if review.refusal_of(row.battery else return false) is not none { return true }
  relay = review.loan_to(row.loan.scanner) else return false
  not relay.is_complete() or review.taking_in(relay) is not none
}

// `first` is the row as it was filled in.
view RowOutlook(edit row: Row, first: Row, cuts: Map<ScannerId, Cut>, review: Review) {
  live is_as_filled = @row.battery == first.battery and @row.loan == first.loan
  live cut = if @is_as_filled { cuts.get(first.loan.scanner) } else { none }

  <div class="outlook" class.at-fault={is_refused(@row, review)}>
    if @row.battery is some(battery) {
      if @cut is some(made) {
        <p class="alert warning">"The plan's loan was shortened, since {why(made.reason)}."</p>
      }
      if review.refusal_of(battery) is some(reason) {
        <p class="alert danger">{words.refusal(reason)}</p>
      }
      if review.loan_to(@row.loan.scanner) is some(relay) {
        <LoanOutlook relay={relay} on.shorten={@row.loan = value}/>
        if review.taking_in(relay) is some(leg) {
          <p class="alert danger">
            "It takes {words.name(:battery(leg.battery))}, which leaves a scanner that's still out with no spare."
          </p>
        }
      }
    } else if @cut is some(made) {
      <p class="alert warning">
        "It's a gap. The plan's loan of {words.name(:battery(made.battery))} was left out, since {why(made.reason)}."
      </p>
    } else if @is_as_filled {
      <p class="alert warning">"It's a gap. The plan had no batteries left to cover it."</p>
    } else {
      <p class="alert warning">"It's a gap. Nothing goes out."</p>
    }
  </div>
}

table why(reason: Reason) -> Str {
  :falls_short   => "it would run low with no spare"
  :takes_a_spare => "it would take the spare of a scanner that's still out"
  :is_still_out  => "that battery is still out"
}
