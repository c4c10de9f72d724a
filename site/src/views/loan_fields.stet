// The fields that say where a battery is going out to, and for how long.
import time
import ../desk
import ../rules/parts { Loan, ScannerId }
import ../rules/rota { Now }
import ../rules/units { Minute }
import ./words

pub view LoanFields(loan: Loan, on.change: Loan) {
  <div class="fields">
    <label>
      "Scanner"
      <select value={loan.scanner} on.change={on.change(to_scanner(loan, value))}>
        for id, scanner in desk.site.scanners if scanner.duty != :retired key id {
          <option value={id}>{scanner_option(id)}</option>
        }
      </select>
    </label>
    <label>
      "Work area"
      <select value={loan.area} on.change={on.change(Loan { ..loan, area: value })}>
        for id, area in desk.site.areas key id { <option value={id}>{area.name}</option> }
      </select>
    </label>
    <label>
      "Needed until"
      <UntilField loan={loan} on.change={on.change(value)}/>
    </label>
  </div>
}

pub view UntilField(loan: Loan, on.change: Loan, ...input) {
  <input
    type="time"
    required
    value={clock_at(loan.until)}
    on.change={on.change(until(loan, value))}
    ...
  />
}

fn scanner_option(id: ScannerId) -> Text {
  name = words.name(:scanner(id))
  if desk.site.battery_in(id) is some(holder) {
    "{name} (has {words.name(:battery(holder))})"
  } else {
    name
  }
}

fn to_scanner(loan: Loan, scanner: ScannerId) -> Loan {
  Loan { ..loan, scanner, area: desk.site.scanners[scanner].area }
}

fn clock_at(minute: Minute) -> time.TimeOfDay {
  words.as_time(Now { minute, utc_offset: desk.utc_offset(minute) }.time_of_day())
}

// The clocks may go forward or back before then. If they skip that time, it's taken an hour later.
fn until(loan: Loan, clock: time.TimeOfDay) -> Loan {
  unchanged = desk.now.next(words.from_time(clock))
  changed = unchanged + desk.now.utc_offset - desk.utc_offset(unchanged)
  Loan { ..loan, until: if clock_at(changed) == clock { changed } else { unchanged } }
}
