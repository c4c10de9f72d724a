// Decides which of the nearly full batteries in Ready are worth a turn on a charger. The planner
// tries them, and keeps only what makes its plan better.
import ./diagnosis { Diagnosis }
import ./forecast
import ./parts { BatteryId }
import ./plan { Plan, Relay, Stay }
import ./stock
import ./warehouse { Warehouse }

// A plan's cost goes by its batteries times its scanners. Trying top-ups one by one costs at most
// this.
const most_pairings = 30_000

// Those that would be of most use come first: the ones with no whole job yet, and the strongest.
pub fn candidates(site: Warehouse, diagnosis: Diagnosis, plain: Plan) -> List<BatteryId> {
  claim if plain.relays.all(is_one_battery) { result.is_empty() }

  if site.slots == 0 or plain.relays.all(is_one_battery) { return [] }
  employed = Set.of(plain.relays.filter(is_one_battery).map(relay => relay.legs[0].battery))
  var ranked = List<(Bool, Int, Int, BatteryId)>()
  for id, battery in site.batteries {
    if not stock.could_be_topped_up(battery) { continue }
    drain = diagnosis.planned_drain([:battery(id)]).cautious
    runtime = forecast.runtime(100, drain, site.settings.reserve)
    ranked.push((employed.has(id), -runtime, -battery.charge, id))
  }

  ranked.sorted().map(it => it.3)
}

pub fn is_one_battery(relay: Relay) -> Bool { relay.is_complete() and relay.legs.size == 1 }

// Whether it has fewer gaps, or as many and fewer swaps, and leaves no running loan any shorter.
pub fn is_better(plan: Plan, other: Plan) -> Bool {
  trouble(plan) < trouble(other) and plan.gaps().all(gap => {
    gap.legs.is_empty() or gap.reach() >= other.reach_of(gap.job.scanner)
  })
}

fn trouble(plan: Plan) -> (Int, Int) {
  (plan.gaps().size, plan.assignments().sum(relay => relay.legs.size - 1))
}

// The top-ups that the plan may do as well without. First are all those that it doesn't count on,
// and then each by itself, for as many as there's time to try.
pub fn to_try_without(
  chosen: [BatteryId],
  plan: Plan,
  site: Warehouse,
  diagnosis: Diagnosis,
) -> List<List<BatteryId>> {
  tries = min(chosen.size, most_pairings / max(1, site.batteries.size * site.scanners.size))
  [chosen.filter(id => not is_counted_on(id, plan, site, diagnosis))]
    + chosen.reversed()[..tries].map(id => List.filled(1, id))
}

// Whether it would run low too soon with the charge that it has now.
fn is_counted_on(id: BatteryId, plan: Plan, site: Warehouse, diagnosis: Diagnosis) -> Bool {
  Stay { job, leg } = plan.next_stay(id) else return false
  (setup, charge) = (job.setup(id), site.batteries[id].charge)
  forecast.runs_low(diagnosis, setup, charge, leg.from, site.settings.reserve) < leg.until
}
