// The fields in which one battery's gauge is read.
import ../desk
import ../practice/truth
import ../rules/draft { Draft }
import ../rules/evidence
import ../rules/forecast
import ../rules/parts { BatteryId, Loan, Run }
import ./words

// A battery that's coming back starts with no charge entered. If the prediction were offered, the
// page would end up learning from its own guesses.
pub fn first_draft(id: BatteryId) -> Draft {
  (site, now) = (desk.site, desk.now.minute)
  if desk.is_practice {
    gauge = truth.read_gauge(site, id, now)
    return Draft(gauge.charge, gauge.minutes_used)
  }

  if site.batteries[id].place is :in_use(_) {
    return Draft(none, draft.likely_minutes_used(site, id, desk.now))
  }

  Draft(forecast.charge_now(site, desk.diagnosis, id, now), 0)
}

pub view ReadingFields(id: BatteryId, edit entered: Draft, is_first: Bool = false) {
  battery = desk.site.batteries.get(id) else return

  <div class="fields reading">
    <label>
      "{battery.name}'s charge (%)"
      <input inputmode="numeric" required autofocus={is_first} value={edit @entered.charge}/>
    </label>
    if battery.place is :in_use(_) {
      <label>
        "Hours used"
        <input
          inputmode="numeric"
          aria-label="Hours that {battery.name} was used"
          value={edit @entered.hours}
        />
      </label>
      <label>
        "Minutes"
        <input
          inputmode="numeric"
          aria-label="Minutes that {battery.name} was used"
          value={edit @entered.minutes}
        />
      </label>
    }
  </div>
  if battery.place is :in_use(loan) {
    <p class="run-note muted">{describe_run(id, loan, @entered)}</p>
  }
}

// Setting the drain beside the expected one shows up a slip of the finger.
pub fn describe_run(id: BatteryId, loan: Loan, entered: Draft) -> Text {
  battery = desk.site.batteries[id]
  went_out = "It went into {words.name(:scanner(loan.scanner))} at {words.when(battery.since)} with {battery.charge}%."
  reading = entered.reading(desk.now.minute) else return went_out
  run = Run {
    setup: loan.setup(id),
    charge_out: battery.charge,
    charge_back: reading.charge,
    minutes: reading.minutes_used,
    ended: reading.at,
  }

  if not evidence.can_be_fast(run) {
    if run.charge_used() >= evidence.least_steep_use {
      return "{went_out} That's too short a run to learn from, so the plan won't allow for it. If it really drained that fast, move it to Suspect."
    }

    return "{went_out} That's too little use to learn from."
  }

  expected = desk.diagnosis.model.drain(run.setup.parts()).likely.middle()
  drain = "That's {evidence.drain_of(run).to_fixed(1)}% an hour, where {expected.to_fixed(1)}% was expected."
  advice = if reading.charge == 0 { " If it died early, enter how long it really ran." } else { "" }
  "{went_out} {drain}{advice}"
}
