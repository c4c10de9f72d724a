// What the supervisor has to do next, with a button that opens each chore's handover.
import ../desk
import ../rules/chores { Chore }
import ../rules/columns
import ../rules/jobs
import ../rules/parts { BatteryId, Loan }
import ./handover_form
import ./words

// The chores that are nearly due are always listed, and later ones fill the list up to this length.
const usual_length = 7

live nearly_due = desk.chores.count(chore => chore.at <= desk.now.minute + jobs.changeover)
live listed = copy desk.chores[..min(desk.chores.size, max(usual_length, @nearly_due))]

pub view ChoreList() {
  <aside aria-labelledby="next-up">
    <h2 id="next-up">"Next up"</h2>
    if @listed.is_empty() { <p class="muted">"There's nothing to do."</p> }
    <ol tabindex="-1">
      for i, chore in @listed key i { <Item chore={chore}/> }
    </ol>
    if desk.chores.size > @listed.size {
      <p class="muted">"…and {desk.chores.size - @listed.size} more after that."</p>
    }
  </aside>
}

view Item(chore: Chore) {
  live is_due = chore.at <= desk.now.minute
  live text = describe(chore)

  <li class.due={@is_due}>
    <time>
      if @is_due { "Now" } else { {words.when(chore.at)} }
    </time>
    <span>{@text}</span>
    <button class="small" class.primary={@is_due} aria-label="Do: {@text}" on.click={begin(chore)}>
      "Do"
    </button>
  </li>
}

fn describe(chore: Chore) -> Text {
  battery = words.name(:battery(chore.battery))
  if chore.to is :in_use(loan) { return describe_loan(chore.battery, loan) }
  if desk.site.batteries[chore.battery].loan() is some(loan) {
    return "Take {battery} back from {words.name(:scanner(loan.scanner))}"
  }

  if chore.kind == :unplug {
    "Take {battery} off the charger"
  } else {
    "Put {battery} on a charger"
  }
}

// The area is named only if it isn't the scanner's own, as in a trial.
fn describe_loan(id: BatteryId, loan: Loan) -> Text {
  battery = words.name(:battery(id))
  scanner = desk.site.scanners[loan.scanner]
  errand = if loan.area == scanner.area {
    ""
  } else {
    ", and send it to {words.name(:area(loan.area))}"
  }

  match desk.site.battery_in(loan.scanner) {
    some(holder) if holder == id => "Read {battery}, and leave it in {scanner.name}{errand}"
    some(holder) => "Swap {words.name(:battery(holder))} for {battery} in {scanner.name}{errand}"
    none => "Put {battery} in {scanner.name}{errand}"
  }
}

fn begin(chore: Chore) {
  loan: Loan? = if chore.to is :in_use(planned) { planned } else { none }
  handover_form.open(chore.battery, columns.column_of(chore.to) else return, loan: loan)
}
