// What a handover would do to the plan, so that it can be weighed before it's recorded.
import ./diagnosis { Diagnosis }
import ./handover { Handover }
import ./parts { BatteryId, Loan }
import ./plan { Plan, Relay }
import ./planner
import ./rota { Now }
import ./warehouse { Refusal, Warehouse }

// `relay` is the plan for the loan that the handover starts, if it starts one. The `stranded` are
// the new plans for other loans, which would lose a spare that they were counting on.
pub data Preview { relay: Relay?, stranded: List<Relay> }

pub fn Preview.new(site: Warehouse, plan: Plan, handover: Handover, now: Now) -> Preview {
  after = handover.applied_to(site)
  compare(plan, plan_for(after, now), after, handover, now)
}

fn compare(plan: Plan, new_plan: Plan, after: Warehouse, handover: Handover, now: Now) -> Preview {
  claim result.relay
    == if handover.to is :in_use(loan) { new_plan.relay_for(loan.scanner) } else { none }
  claim result.stranded.is_empty() == every id, battery in after.batteries {
    if battery.place is :in_use(loan) and id != handover.battery and loan.until > now.minute {
      keeps_its_spares(plan, new_plan, loan)
    }
  }

  var stranded = List<Relay>()
  for id, battery in after.batteries {
    loan = battery.loan() else continue
    if id == handover.battery or loan.until <= now.minute { continue }
    earlier = plan.relay_for(loan.scanner) else continue
    relay = new_plan.relay_for(loan.scanner) else continue
    if relay.is_complete() { continue }
    was_looked_after = earlier.is_complete() or earlier.legs.size > 1
    if was_looked_after and relay.reach() < earlier.reach() { stranded.push(relay) }
  }

  Preview {
    relay: if handover.to is :in_use(loan) { new_plan.relay_for(loan.scanner) } else { none },
    stranded,
  }
}

pub fn plan_for(site: Warehouse, now: Now) -> Plan {
  planner.schedule(site, Diagnosis(site.runs, site.areas), now).plan
}

// A loan that's made by hand is an assignment too, so it can't fall short without a swap, or leave
// another to. Any other move only reports what has happened, and so it's never refused for that.
pub fn Preview.is_allowed(self) -> Bool {
  relay = @relay else return true
  relay.is_complete() and @stranded.is_empty()
}

// Records what the form was given. A loan is judged here, against the warehouse that it changes,
// whatever the form has shown.
pub fn record(edit site: Warehouse, handover: Handover, now: Now) {
  require handover.battery < site.batteries.size
  claim succeeds
    == (handover.is_possible(old site)
      and is_prudent(old site, handover.applied_to(old site), handover, now))
  claim if fails { identical(site, old site) }
  claim if succeeds {
    handover.is_on_board(old site, site) and handover.is_in_history(old site, site)
  }

  // After a loan, another scanner can only be short of a battery if it was so before, or if it
  // wouldn't be but for what the readings have shown about the drains.
  claim if succeeds and handover.to is :in_use(_) {
    every id, battery in site.batteries {
      if battery.place is :in_use(loan) and loan.until > now.minute {
        is_seen_through(plan_for(site, now), id, loan)
          or (id != handover.battery
            and (not is_seen_through(plan_for(old site, now), id, loan)
              or is_seen_through(plan_at_drains_of(old site, site, now), id, loan)))
      }
    }
  }

  // Whatever the readings show, a picker isn't turned away for scanners that had no spare to lose.
  claim if handover.is_possible(old site) and handover.to is :in_use(lent) {
    if lent.until > now.minute
        and is_seen_through(plan_for(handover.applied_to(old site), now), handover.battery, lent)
        and no_other_loan_has_a_spare(old site, lent, now) {
      succeeds
    }
  }

  after = handover.applied_to(site)
  if handover.to is :in_use(loan) {
    if loan.until <= now.minute { fail Refusal.time_passed }

    // The old plan is slow to work out again, and only matters if some loan is short in the new.
    new_plan = plan_for(after, now)
    if new_plan.has_a_short_loan()
        and not compare(plan_for(site, now), new_plan, after, handover, now).is_allowed() {
      fail Refusal.falls_short
    }
  }

  site = after
}

// Whether the handover starts no loan, or one that's seen through and takes nobody's spare. It has
// only taken one if that's lost both at the new drains and at those that were expected before.
pub spec fn is_prudent(site: Warehouse, after: Warehouse, handover: Handover, now: Now) -> Bool {
  :in_use(lent) = handover.to else return true
  lent.until > now.minute
    and is_seen_through(plan_for(after, now), handover.battery, lent)
    and every id, battery in after.batteries {
      if battery.place is :in_use(loan) and id != handover.battery and loan.until > now.minute {
        keeps_its_spares(plan_for(site, now), plan_for(after, now), loan)
          or keeps_its_spares(plan_for(site, now), plan_at_drains_of(site, after, now), loan)
      }
    }
}

// The plan for the batteries as they are `after`, with nothing learned since `before`.
spec fn plan_at_drains_of(before: Warehouse, after: Warehouse, now: Now) -> Plan {
  planner.schedule(after, Diagnosis(before.runs, before.areas), now).plan
}

spec fn no_other_loan_has_a_spare(site: Warehouse, lent: Loan, now: Now) -> Bool {
  every battery in site.batteries {
    if battery.place is :in_use(loan) and loan.scanner != lent.scanner and loan.until > now.minute {
      plan_for(site, now).relay_for(loan.scanner)?.legs.size == 1
    }
  }
}

// Whether the plan has this battery, and then any swaps that it needs, to the end of its loan.
pub spec fn is_seen_through(plan: Plan, battery: BatteryId, loan: Loan) -> Bool {
  plan.relay_for(loan.scanner) is some(relay)
    and relay.legs.first()?.battery == battery
    and relay.legs.last()?.until == loan.until
}

// Whether the loan has power to its end, or for as long as it did, or was short with no spare
// before.
pub spec fn keeps_its_spares(before: Plan, after: Plan, loan: Loan) -> Bool {
  if before.relay_for(loan.scanner) is some(earlier)
      and after.relay_for(loan.scanner) is some(later) {
    later.is_complete()
      or later.reach() >= earlier.reach()
      or (earlier.legs.size <= 1 and not earlier.is_complete())
  }
}
