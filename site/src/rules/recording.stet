// Records a handover, unless it starts a loan that would fall short or take another's spare.
import ./diagnosis { Diagnosis }
import ./handover { Handover }
import ./parts { BatteryId, Loan }
import ./plan { Plan }
import ./planner
import ./preview { is_seen_through, keeps_its_spares, plan_for }
import ./promises { Basis }
import ./rota { Now }
import ./warehouse { Refusal, Warehouse }

part proofs/recording

// Records what the form was given. A loan is judged here, against the warehouse that it changes,
// whatever the form has shown.
pub fn record(edit site: Warehouse, handover: Handover, now: Now) {
  require handover.battery < site.batteries.size
  claim succeeds
    == (handover.is_possible(old site)
      and is_prudent(old site, handover.applied_to(old site), handover, now))
  claim if fails { identical(site, old site) }
  claim if succeeds {
    handover.is_on_board(old site, site) and handover.is_in_history(old site, site)
  }

  // After a loan, another scanner can only be short of a battery if it was so before, or if it
  // wouldn't be but for what the readings have shown about the drains.
  claim if succeeds and handover.to is :in_use(_) {
    every id, battery in site.batteries {
      if battery.place is :in_use(loan) and loan.until > now.minute {
        is_seen_through(plan_for(site, now), id, loan)
          or (id != handover.battery
            and (not is_seen_through(plan_for(old site, now), id, loan)
              or is_seen_through(plan_at_drains_of(old site, site, now), id, loan)))
      }
    }
  }

  // Whatever the readings show, a picker isn't turned away for scanners that had no spare to lose.
  claim if handover.is_possible(old site) and handover.to is :in_use(lent) {
    if lent.until > now.minute
        and is_seen_through(plan_for(handover.applied_to(old site), now), handover.battery, lent)
        and no_other_loan_has_a_spare(old site, lent, now) {
      succeeds
    }
  }

  after = handover.applied_to(site)
  proof other_loans_at_the_old_drains(site, after, handover, now)
  proof other_loans_at_the_new_drains(site, after, handover, now)
  if handover.to is :in_use(loan) {
    if loan.until <= now.minute { fail Refusal.time_passed }
    if not may_lend(site, after, handover, loan, now) { fail Refusal.falls_short }
  }

  site = after
}

fn may_lend(site: Warehouse, after: Warehouse, handover: Handover, lent: Loan, now: Now) -> Bool {
  proved require handover.to == :in_use(lent) and lent.until > now.minute
  proved require after.batteries.get(handover.battery)?.place == handover.to
  claim result == is_prudent(site, after, handover, now)

  // The old plan is slow to work out again, and only matters if some loan is short in the new.
  new_plan = plan_for(after, now)
  if not new_plan.has_a_short_loan() { return true }
  diagnosis = Diagnosis(site.runs, site.areas)
  plan = planner.schedule(site, diagnosis, now).plan
  preview.compare(diagnosis, plan, new_plan, after, handover, now).is_allowed()
}

// Whether the handover starts no loan, or one that's seen through and takes nobody's spare. It has
// only taken one if that's lost both at the new drains and at those that were expected before.
pub spec fn is_prudent(site: Warehouse, after: Warehouse, handover: Handover, now: Now) -> Bool {
  :in_use(lent) = handover.to else return true
  lent.until > now.minute
    and is_seen_through(plan_for(after, now), handover.battery, lent)
    and every id, battery in after.batteries {
      if battery.place is :in_use(loan) and id != handover.battery and loan.until > now.minute {
        keeps_its_spares(plan_for(site, now), plan_for(after, now), loan)
          or keeps_its_spares(plan_for(site, now), plan_at_drains_of(site, after, now), loan)
      }
    }
}

// The plan for the batteries as they are `after`, with nothing learned since `before`.
spec fn plan_at_drains_of(before: Warehouse, after: Warehouse, now: Now) -> Plan {
  planner.schedule(after, Diagnosis(before.runs, before.areas), now).plan
}

spec fn no_other_loan_has_a_spare(site: Warehouse, lent: Loan, now: Now) -> Bool {
  every battery in site.batteries {
    if battery.place is :in_use(loan) and loan.scanner != lent.scanner and loan.until > now.minute {
      plan_for(site, now).relay_for(loan.scanner)?.legs.size == 1
    }
  }
}
