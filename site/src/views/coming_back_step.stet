// The sheet's first step, in which each battery that has come back is read.
import ../desk
import ../rules/coming_back { Line }
import ./reading_fields
import ./sheet_table { ChargeField, Item, SheetTable }
import ./words

const columns: List<(Text, Text)> = [
  ("name", "Battery"),
  ("charge", "Charge (%)"),
  ("used", "Time used"),
  ("run", "Run"),
]

pub fn first_lines() -> List<Line> {
  coming_back.lines(desk.site, desk.now.minute).map(line => {
    Line { ..line, entered: reading_fields.first_draft(line.battery) }
  })
}

pub view ComingBackStep(edit lines: List<Line>, on.cancel, on.next) {
  var first_ticked = @lines.find_where(line => line.is_ticked)

  live items =
    List.filled_by(@lines.size, at => Item { at, name: words.name(:battery(@lines[at].battery)) })
  live missing = @lines.count(line => line.is_missing())
  live impossible = @lines.count(line => line.refusal(desk.site) is not none)

  // After the last charge comes any reading that's still wanted, and then the button.
  fn move_on(from: Size) {
    later = @lines[from + 1..].find_where(line => line.is_ticked).map(it => from + 1 + it)
    wanted = @lines.find_where(line => line.is_missing() or line.refusal(desk.site) is not none)
    Window.focus(
      if (if later is none { wanted } else { later }) is some(at) {
        "back-{at}"
      } else {
        "sheet-next"
      }
    )
  }

  <form on.submit={on.next()}>
    <h2>"Shift change " <small>"1 of 2: Coming back"</small></h2>
    <div class="sheet-body">
      if @lines.is_empty() {
        <p class="muted">"No battery is out, so nothing is coming back."</p>
      } else {
        <SheetTable label="Coming back" items={@items} columns={columns}>
          view cell(item, field) {
            <Cell
              item={item}
              field={field}
              line={edit @lines[item.at]}
              is_first={@first_ticked == item.at}
              on.enter={move_on(item.at)}
            />
          }
        </SheetTable>
      }
    </div>
    <footer>
      <p role="status" class={if @impossible > 0 { "danger" } else { "muted" }}>
        if @impossible > 0 {
          "{@impossible.with_noun("reading is", "readings are")} impossible."
        } else if @missing > 0 {
          "{@missing.with_noun("reading", "readings")} to go."
        }
      </p>
      <button type="button" on.click={on.cancel()}>"Cancel"</button>
      <button id="sheet-next" class="primary" disabled={@missing + @impossible > 0}>"Next"</button>
    </footer>
  </form>
}

view Cell(item: Item, field: Text, edit line: Line, is_first: Bool, on.enter) {
  match field {
    "name" => <label class="tick">
      <input type="checkbox" checked={edit @line.is_ticked}/>
      "{item.name} from {words.name(:scanner(@line.loan.scanner))}"
    </label>
    "charge" => if @line.is_ticked {
      <ChargeField
        battery={item.name}
        charge={edit @line.entered.charge}
        id="back-{item.at}"
        autofocus={is_first}
        on.keydown.enter.prevent={on.enter()}
      />
    }
    "used" => if @line.is_ticked {
      <span class="time-used" on.keydown.enter.prevent={on.enter()}>
        <input
          inputmode="numeric"
          aria-label="Hours that {item.name} was used"
          value={edit @line.entered.hours}
        />
        "h"
        <input
          inputmode="numeric"
          aria-label="Minutes that {item.name} was used"
          value={edit @line.entered.minutes}
        />
        "min"
      </span>
    }
    else => <RunNote line={@line}/>
  }
}

view RunNote(line: Line) {
  // Only the browser can tell a field that's mistyped from one that's empty, so a style shows this.
  <p class="danger if-mistyped">
    "Enter a charge from 0 to 100, whole hours, and minutes from 0 to 59."
  </p>
  if line.refusal(desk.site) is some(reason) {
    <p class="danger at-fault">
      "{words.refusal(reason)} It had {desk.site.batteries[line.battery].charge}%."
    </p>
  } else if line.is_ticked {
    <p class="muted">{reading_fields.describe_run(line.battery, line.loan, line.entered)}</p>
  } else {
    <p class="muted">"It stays in its scanner, and is due back {words.due(line.loan.until)}."</p>
  }
}
