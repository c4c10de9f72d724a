// What a handover would do to the plan, so that it can be weighed before it's recorded.
import ./diagnosis { Diagnosis }
import ./handover { Handover }
import ./parts { BatteryId, Loan, ScannerId }
import ./plan { Plan, Relay }
import ./planner
import ./rota { Now }
import ./warehouse { Refusal, Warehouse }

// `relay` is the plan for the loan that the handover starts, if it starts one. The `stranded` are
// other scanners that are out, and would lose the spare that was to see them through.
pub data Preview { relay: Relay?, stranded: List<ScannerId> }

pub fn Preview.new(site: Warehouse, plan: Plan, handover: Handover, now: Now) -> Preview {
  after = handover.applied_to(site)
  new_plan = plan_for(after, now)
  scanner = after.batteries[handover.battery].loan()?.scanner
  already = short_loans(plan)
  Preview {
    relay: if scanner is some(id) { new_plan.relay_for(id) } else { none },
    stranded: short_loans(new_plan).filter(id => scanner != id and not already.has(id)),
  }
}

pub fn plan_for(site: Warehouse, now: Now) -> Plan {
  planner.schedule(site, Diagnosis(site.runs, site.areas), now).plan
}

// A gap only has batteries in it if its scanner is already out.
fn short_loans(plan: Plan) -> List<ScannerId> {
  plan.gaps().filter(gap => not gap.legs.is_empty()).map(gap => gap.job.scanner)
}

// A loan that's made by hand is an assignment too, so it can't fall short without a swap.
pub fn Preview.is_allowed(self) -> Bool { @relay?.is_complete() else true }

// Records what the form was given. A loan is judged here, against the warehouse that it changes,
// whatever the form has shown.
pub fn record(edit site: Warehouse, handover: Handover, now: Now) {
  require handover.battery < site.batteries.size
  claim if fails { identical(site, old site) }
  claim if succeeds {
    handover.is_on_board(old site, site) and handover.is_in_history(old site, site)
  }

  claim if succeeds and handover.to is :in_use(loan) {
    is_seen_through(plan_for(site, now), handover.battery, loan)
  }

  claim succeeds
    == (handover.is_possible(old site)
      and if handover.to is :in_use(loan) {
        loan.until > now.minute
          and is_seen_through(plan_for(handover.applied_to(old site), now), handover.battery, loan)
      })

  after = handover.applied_to(site)
  if handover.to is :in_use(loan) {
    if loan.until <= now.minute { fail Refusal.time_passed }
    if not (plan_for(after, now).relay_for(loan.scanner)?.is_complete() else false) {
      fail Refusal.falls_short
    }
  }

  site = after
}

// Whether the plan has this battery, and then any swaps that it needs, to the end of its loan.
pub spec fn is_seen_through(plan: Plan, battery: BatteryId, loan: Loan) -> Bool {
  plan.relay_for(loan.scanner) is some(relay)
    and relay.legs.first()?.battery == battery
    and relay.legs.last()?.until == loan.until
}
