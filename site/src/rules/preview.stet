// What a handover would do to the plan, so that it can be weighed before recording.stet records it.
import ./diagnosis { Diagnosis }
import ./handover { Handover }
import ./parts { BatteryId, Loan, Run, ScannerId }
import ./plan { Plan, Relay }
import ./planner
import ./precautions { Precaution }
import ./rota { Now }
import ./warehouse { Warehouse }

// `relay` is the plan for the loan that the handover starts, if it starts one. The lists have the
// new plans for other loans that it leaves short. Those that are `found_short` don't lose a spare
// to the loan, and would be no worse off but for what its readings show about the drains.
pub data Preview {
  relay: Relay?,
  stranded: List<Relay>,
  found_short: List<Relay> = [],
  fast_runs: List<FastRun> = [],
  // The allowance that the loan is planned with, if it's for an earlier run than those.
  precaution: Precaution? = none,
}

// What a run that the handover reports would bring on its battery and its scanner.
pub data FastRun { battery: Precaution, scanner: Precaution }

// The diagnosis and the plan are those from before the handover.
pub fn Preview.new(
  site: Warehouse,
  diagnosis: Diagnosis,
  plan: Plan,
  handover: Handover,
  now: Now,
) -> Preview {
  after = handover.applied_to(site)
  learned = Diagnosis(after.runs, after.areas)
  new_plan = planner.schedule(after, learned, now).plan
  reported = handover.runs_added(site, after)
  Preview {
    ..compare(diagnosis, plan, new_plan, after, handover, now),
    fast_runs: reported.filter_map(run => as_fast(run, learned)),
    precaution: earlier_precaution(handover, learned, reported),
  }
}

// Where the battery and the scanner both have one, the larger counts.
fn earlier_precaution(handover: Handover, learned: Diagnosis, reported: [Run]) -> Precaution? {
  :in_use(loan) = handover.to else return none
  taken = loan.setup(handover.battery).parts().filter_map(part => learned.precautions.get(part))
  largest = try taken.first_where(it => taken.all(other => other.times <= it.times))
  if reported.has(largest.run) { none } else { largest }
}

// A run that's passed over leaves any precautions that came of earlier ones.
pub fn as_fast(run: Run, learned: Diagnosis) -> FastRun? {
  battery = try learned.precautions.get(:battery(run.setup.battery))
  scanner = try learned.precautions.get(:scanner(run.setup.scanner))
  if battery.run == run { FastRun { battery, scanner } } else { none }
}

// `plan` and `diagnosis` are from before the handover, and `new_plan` is for the board `after` it.
pub fn compare(
  diagnosis: Diagnosis,
  plan: Plan,
  new_plan: Plan,
  after: Warehouse,
  handover: Handover,
  now: Now,
) -> Preview {
  claim result.relay
    == if handover.to is :in_use(loan) { new_plan.relay_for(loan.scanner) } else { none }
  claim result.stranded.is_empty() == every id, battery in after.batteries {
    if battery.place is :in_use(loan) and id != handover.battery and loan.until > now.minute {
      keeps_its_spares(plan, new_plan, loan)
        or (handover.to is :in_use(_)
          and keeps_its_spares(plan, planner.schedule(after, diagnosis, now).plan, loan))
    }
  }

  // Any other loan that's left short is named, whether or not it holds this one up.
  claim every id, battery in after.batteries {
    if battery.place is :in_use(loan) and id != handover.battery and loan.until > now.minute {
      keeps_its_spares(plan, new_plan, loan)
        or (new_plan.relay_for(loan.scanner) is some(relay)
          and (result.stranded.has(relay) or result.found_short.has(relay)))
    }
  }

  short = left_short(plan, new_plan, after, handover, now)
  :in_use(lent) = handover.to else return Preview { relay: none, stranded: short }
  relay = new_plan.relay_for(lent.scanner)
  if short.is_empty() { return Preview { relay, stranded: [] } }

  // Planning at the old drains tells what the loan does from what its readings show.
  expected = planner.schedule(after, diagnosis, now).plan
  stranded = short.filter(it => cut_short(plan, expected, it.job.scanner) is not none)
  prove every it in short {
    stranded.has(it) == not keeps_its_spares(plan, expected, it.job.loan())
  }

  Preview { relay, stranded, found_short: short.filter(it => not stranded.has(it)) }
}

fn left_short(
  plan: Plan,
  new_plan: Plan,
  after: Warehouse,
  handover: Handover,
  now: Now,
) -> List<Relay> {
  claim every relay: Relay {
    result.has(relay) == any id, battery in after.batteries {
      battery.place is :in_use(loan)
        and id != handover.battery
        and loan.until > now.minute
        and new_plan.relay_for(loan.scanner) == relay
        and not keeps_its_spares(plan, new_plan, loan)
    }
  }

  var short = List<Relay>()
  for id, battery in after.batteries {
    loan = battery.loan() else continue
    if id == handover.battery or loan.until <= now.minute { continue }
    if cut_short(plan, new_plan, loan.scanner) is some(relay) { short.push(relay) }
  }

  short
}

// The scanner's new relay, if it was looked after and now runs low sooner, with no spare.
fn cut_short(plan: Plan, new_plan: Plan, scanner: ScannerId) -> Relay? {
  earlier = try plan.relay_for(scanner)
  relay = try new_plan.relay_for(scanner)
  if relay.is_complete() { return none }
  was_looked_after = earlier.is_complete() or earlier.legs.size > 1
  if was_looked_after and relay.reach() < earlier.reach() { relay } else { none }
}

pub fn plan_for(site: Warehouse, now: Now) -> Plan {
  planner.schedule(site, Diagnosis(site.runs, site.areas), now).plan
}

// A loan that's made by hand is an assignment too, so it can't fall short without a swap, or take
// another's spare. Any other move only reports what has happened, so it's never refused for that.
pub fn Preview.is_allowed(self) -> Bool {
  relay = @relay else return true
  relay.is_complete() and @stranded.is_empty()
}

// Whether the plan has this battery, and then any swaps that it needs, to the end of its loan.
pub spec fn is_seen_through(plan: Plan, battery: BatteryId, loan: Loan) -> Bool {
  plan.relay_for(loan.scanner) is some(relay)
    and relay.legs.first()?.battery == battery
    and relay.legs.last()?.until == loan.until
}

// Whether the loan has power to its end, or for as long as it did, or was short with no spare
// before.
pub spec fn keeps_its_spares(before: Plan, after: Plan, loan: Loan) -> Bool {
  if before.relay_for(loan.scanner) is some(earlier)
      and after.relay_for(loan.scanner) is some(later) {
    later.is_complete()
      or later.reach() >= earlier.reach()
      or (earlier.legs.size <= 1 and not earlier.is_complete())
  }
}
