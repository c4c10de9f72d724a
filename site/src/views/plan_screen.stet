// The plan: which battery each scanner gets in this shift and the next, and what's on the chargers.
import locale
import ../desk
import ../rules/chargers { Booking, Slot }
import ../rules/forecast
import ../rules/parts { ScannerId }
import ../rules/plan { Leg, Relay }
import ../rules/rota { Shift }
import ../rules/units { Minute, hour }
import ./marks { FastRunNote }
import ./timeline { Bar, Row, Span, Timeline }
import ./words

pub view PlanScreen() {
  <div class="screen">
    if desk.diagnosis.model.clues.is_empty() {
      <p class="alert warning">
        "There are no runs to learn from yet, so these runtimes are only guesses."
      </p>
    }
    for shift in desk.site.settings.rota.shifts_ahead(desk.now) key shift.from {
      <ShiftPlan shift={shift}/>
    }
    <ChargerPlan/>
    <p class="muted small-print">
      "The shading in a bar is the battery's likely charge. Swaps allow for a busy day, and come before a battery drops below {desk.site.settings.reserve}%."
    </p>
  </div>
}

view ShiftPlan(shift: Shift) {
  live span = Span { from: shift.from, until: shift.until }
  live relays = desk.schedule.plan.during(shift)
  live title = words.shift_title(shift)

  <section class="panel" aria-label={@title}>
    <header>
      <h2>"{@title} " <small>"{words.when(shift.from)} to {words.clock(shift.until)}"</small></h2>
      <p class.danger={@relays.any(it => not it.is_complete())}>{words.coverage(@relays)}</p>
    </header>
    if not @relays.is_empty() {
      <Timeline span={@span} label="Batteries for each scanner">
        for id, _ in desk.site.scanners key id {
          own = @relays.filter(relay => relay.job.scanner == id)
          if not own.is_empty() { <ScannerRow span={@span} scanner={id} relays={own}/> }
        }
      </Timeline>
    }
  </section>
}

view ScannerRow(span: Span, scanner: ScannerId, relays: List<Relay>) {
  live areas = locale.list(Set.of(relays.map(it => words.name(:area(it.job.area)))).keys())

  <Row span={span} title={words.name(:scanner(scanner))} detail={@areas}>
    view outcome() {
      for i, relay in relays key i { <Outcome relay={relay}/> }
      <FastRunNote part={:scanner(scanner)}/>
    }
    for i, relay in relays key i {
      for number, leg in relay.legs key number {
        <Bar
          span={span}
          from={leg.from}
          until={leg.until}
          label={words.name(:battery(leg.battery))}
          tone={if number == 0 { :first } else { :relief }}
          charges={(leg.charge, charge_at(relay, leg, leg.until))}
          levels={(charge_at(relay, leg, span.from), charge_at(relay, leg, span.until))}
        />
      }
      <Bar span={span} from={relay.reach()} until={relay.job.until} label="No battery" tone={:gap}/>
    }
  </Row>
}

// The charge at the time in this leg that's nearest to the given one.
fn charge_at(relay: Relay, leg: Leg, minute: Minute) -> Int {
  used = minute.clamp(leg.from, leg.until) - leg.from
  forecast.charge_left(desk.diagnosis, relay.job.setup(leg.battery), leg.charge, used)
}

view Outcome(relay: Relay) {
  <div
    class.danger={not relay.is_complete()}
    class.warning={relay.is_complete() and relay.legs.size > 1}
  >
    {describe(relay)}
  </div>
}

fn describe(relay: Relay) -> Text {
  first = relay.legs.first() else return "Unassigned: the batteries left can't cover it"
  battery = words.name(:battery(first.battery))
  batteries = if relay.legs.size == 1 {
    battery
  } else {
    "{battery}, then swap to {words.swaps(relay)}"
  }

  if not relay.is_complete() {
    return "{batteries}, with no spare from {words.when(relay.reach())}"
  }

  if relay.legs.size == 1 {
    "{battery} lasts until {words.when(relay.job.until)}"
  } else {
    batteries
  }
}

view ChargerPlan() {
  live from = desk.now.minute - desk.now.time_of_day() % hour
  live span = Span { from: @from, until: @from + 12 * hour }

  <section class="panel" aria-label="Chargers">
    <header>
      <h2>"Chargers " <small>"the next 12 hours"</small></h2>
      <p>"A free slot goes to the battery that will be full soonest, with worn ones last."</p>
    </header>
    if desk.site.slots == 0 {
      <p class="muted">"There are no charger slots. Add some under Setup."</p>
    } else {
      <Timeline span={@span} label="Batteries for each slot">
        for i, slot in desk.schedule.chargers.slots key i {
          <SlotRow span={@span} number={i + 1} slot={slot}/>
        }
      </Timeline>
    }
  </section>
}

view SlotRow(span: Span, number: Int, slot: Slot) {
  live turns = slot.bookings.filter(it => it.from < span.until)

  <Row span={span} title="Slot {number}">
    view outcome() {
      if @turns.is_empty() {
        "Free"
      } else {
        {@turns.map(it => words.name(:battery(it.battery))).join(", ")}
      }
    }
    for i, turn in @turns key i {
      <Bar
        span={span}
        from={turn.from}
        until={turn.until}
        label={words.name(:battery(turn.battery))}
        tone={:charging}
        charges={(turn.charge, charged_by(turn, turn.until))}
        levels={(charged_by(turn, span.from), charged_by(turn, span.until))}
      />
    }
  </Row>
}

fn charged_by(turn: Booking, minute: Minute) -> Int {
  chargers.charge_after(turn.charge, min(minute, turn.until) - turn.from, desk.site.settings)
}
