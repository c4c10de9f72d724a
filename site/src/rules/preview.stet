// What a handover would do to the plan, so that it can be weighed before it's recorded.
import ./diagnosis { Diagnosis }
import ./handover { Handover }
import ./parts { ScannerId }
import ./plan { Plan, Relay }
import ./planner
import ./rota { Now }
import ./warehouse { Warehouse }

// `relay` is the plan for the loan that the handover starts, if it starts one. The `stranded` are
// other scanners that are out, and would lose the spare that was to see them through.
pub data Preview { relay: Relay?, stranded: List<ScannerId> }

pub fn Preview.new(site: Warehouse, plan: Plan, handover: Handover, now: Now) -> Preview {
  after = handover.applied_to(site)
  new_plan = planner.schedule(after, Diagnosis(after.runs, after.areas), now).plan
  scanner = after.batteries[handover.battery].loan()?.scanner
  already = short_loans(plan)
  Preview {
    relay: if scanner is some(id) { new_plan.relay_for(id) } else { none },
    stranded: short_loans(new_plan).filter(id => scanner != id and not already.has(id)),
  }
}

// A gap only has batteries in it if its scanner is already out.
fn short_loans(plan: Plan) -> List<ScannerId> {
  plan.gaps().filter(gap => not gap.legs.is_empty()).map(gap => gap.job.scanner)
}

// A loan that's made by hand is an assignment too, so it can't fall short without a swap.
pub fn Preview.is_allowed(self) -> Bool { @relay?.is_complete() else true }
