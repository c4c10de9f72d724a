// A battery's card on the board.
import icons { Icon }
import ../desk
import ../rules/chargers
import ../rules/draft
import ../rules/forecast
import ../rules/parts { BatteryId, Loan }
import ../rules/units { hour }
import ./details { PartName }
import ./handover_form
import ./marks { FastRunNote, Gauge, VerdictBadge }
import ./words

table Tone | class: Literal {
  calm     | "muted"
  caution  | "warning"
  alarm    | "danger"
}

data Note { text: Text, tone: Tone = :calm }

pub view Card(id: BatteryId) {
  battery = desk.site.batteries.get(id) else return
  charge = forecast.charge_now(desk.site, desk.diagnosis, id, desk.now.minute)

  <article class="battery" aria-label={battery.name}>
    <header>
      <h3><PartName part={:battery(id)}/></h3>
      <Gauge charge={charge} is_estimate={charge != battery.charge}/>
    </header>
    <VerdictBadge part={:battery(id)}/>
    <button
      class="ghost icon small move"
      aria-label="Hand over {battery.name}"
      data-tip="Hand over"
      on.click={handover_form.open(
        id,
        draft.next_column(battery.place, desk.site.free_slots() > 0),
      )}
    >
      <Icon name={icons.arrow_right_left}/>
    </button>
    if battery.place is :in_use(loan) {
      <p>"{words.name(:scanner(loan.scanner))} · {words.name(:area(loan.area))}"</p>
    }
    for i, note in notes(id) key i { <p class={note.tone.class}>{note.text}</p> }
    <FastRunNote part={:battery(id)}/>
  </article>
}

fn notes(id: BatteryId) -> List<Note> {
  match desk.site.batteries[id].place {
    :in_use(loan) => [loan_note(loan)]
    :charging | :waiting => [charger_note(id)] + next_job(id)
    :ready => [runtime_note(id)] + next_job(id)
    :suspect | :retired => [Note { text: "Left out of the plan" }]
  }
}

fn loan_note(loan: Loan) -> Note {
  if loan.until <= desk.now.minute { return Note { text: "Due back now", tone: :caution } }
  relay = desk.schedule.plan.relay_for(loan.scanner) else panic("every running loan is planned")
  if relay.legs.get(1) is some(swap) {
    text = "Swap for {words.name(:battery(swap.battery))} {words.due(swap.from)}"
    return Note { text, tone: :caution }
  }

  if relay.is_complete() { return Note { text: "Lasts until {words.when(loan.until)}" } }

  Note { text: "Runs low {words.due(relay.reach())}, with no spare", tone: :alarm }
}

fn charger_note(id: BatteryId) -> Note {
  battery = desk.site.batteries[id]
  if battery.place is :charging {
    full_at = battery.since + chargers.minutes_to_fill(battery.charge, desk.site.settings)
    return Note { text: "Full {words.due(full_at)}" }
  }

  match desk.chores.first_where(chore => chore.kind == :plug_in and chore.battery == id) {
    some(chore) => Note { text: "Gets a slot {words.due(chore.at)}" }
    none => Note { text: "No slot planned" }
  }
}

// How long the battery would last in an ordinary scanner and area.
fn runtime_note(id: BatteryId) -> Note {
  verdict = desk.diagnosis.verdict(:battery(id))
  if verdict == :untested { return Note { text: "Runtime not known" } }

  // A figure for a battery that's in doubt would be a way of blaming it.
  if verdict == :unsure { return Note { text: "Runtime in doubt" } }

  settings = desk.site.settings
  drain = desk.diagnosis.planned_drain([:battery(id)]).cautious
  minutes = forecast.runtime(desk.site.batteries[id].charge, drain, settings.reserve)
  length = words.duration(minutes - minutes % 10)
  if minutes >= settings.rota.hours * hour { return Note { text: "Lasts a shift: {length}" } }
  Note { text: "Lasts only {length}", tone: :caution }
}

fn next_job(id: BatteryId) -> List<Note> {
  stay = desk.schedule.plan.next_stay(id) else return []
  [Note { text: "For {words.name(:scanner(stay.job.scanner))} {words.due(stay.leg.from)}" }]
}
