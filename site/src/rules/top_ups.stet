// Decides which of the nearly full batteries in Ready are worth a turn on a charger. It has the
// planner try them, and keeps only what makes the plan better.
import ./diagnosis { Diagnosis }
import ./forecast
import ./parts { Battery, BatteryId, Setup }
import ./plan { Plan, Relay, Stay }
import ./planner { Schedule }
import ./promises { Basis }
import ./rota { Now }
import ./stock
import ./warehouse { Warehouse }

// A plan's cost goes by its batteries times its scanners. Trying top-ups one by one costs at most
// this.
const most_pairings = 30_000

// The schedule with these trials, and with any top-ups that close a gap or save a swap.
pub fn weigh_top_ups(wanted: [Setup], site: Warehouse, diagnosis: Diagnosis, now: Now) -> Schedule {
  claim keeps_its_promises(result, Basis { site, diagnosis, now: now.minute })

  // A plan that has no gap or swap anyway gets no more chores.
  claim if planner.plan_once(wanted, [], site, diagnosis, now) returns plain {
    identical(result, plain) or not plain.plan.relays.all(is_one_battery)
  }

  plain = planner.plan_once(wanted, [], site, diagnosis, now)
  if site.slots == 0 or plain.plan.relays.all(is_one_battery) { return plain }
  all = candidates(site, diagnosis, plain.plan)
  if all.is_empty() { return plain }

  // It starts with them all, and tries without those that the plan doesn't count on.
  with_all = planner.plan_once(wanted, all, site, diagnosis, now)
  uncounted = all.filter(id => not is_counted_on(id, with_all.plan, site, diagnosis))
  var search = Search { wanted, site, diagnosis, now, plain, chosen: all, best: with_all }
  search.try_without(uncounted)

  // Then it tries without each by itself, the least useful first, for as many as there's time for.
  tries = min(all.size, most_pairings / max(1, site.batteries.size * site.scanners.size))
  for id in reverse all[all.size - tries..] { search.try_without([id]) }

  if is_better(search.best.plan, plain.plan) { search.best } else { plain }
}

// What `planner.plan_once` claims of each schedule, and so of whichever one is chosen.
spec fn keeps_its_promises(made: Schedule, basis: Basis) -> Bool {
  basis.accounts_for(made.plan.relays, made.chargers)
    and basis.has_every_loan(made.plan)
    and basis.leaves_out_suspects(made.plan, made.chargers)
    and made.chargers.slots.size == basis.site.slots
    and made.chargers.settings == basis.site.settings
}

// `best` is the schedule with the `chosen` top-ups, and `plain` the one with none.
type Search {
  wanted: [Setup],
  site: read Warehouse,
  diagnosis: read Diagnosis,
  now: Now,
  plain: read Schedule,
  chosen: List<BatteryId>,
  best: Schedule,
}
  claim keeps_its_promises(@plain, @basis()) and keeps_its_promises(@best, @basis())

spec fn Search.basis(self) -> Basis {
  Basis { site: @site, diagnosis: @diagnosis, now: @now.minute }
}

// Drops these top-ups, unless the plan is better with them.
fn Search.try_without(edit self, dropped: [BatteryId]) {
  fewer = @chosen.filter(id => not dropped.has(id))
  if fewer.size == @chosen.size { return }
  tried = if fewer.is_empty() {
    @plain
  } else {
    planner.plan_once(@wanted, fewer, @site, @diagnosis, @now)
  }

  if not is_better(@best.plan, tried.plan) { (@chosen, @best) = (fewer, tried) }
}

// Those that would be of most use come first: the ones with no whole job yet, and the strongest.
fn candidates(site: Warehouse, diagnosis: Diagnosis, plain: Plan) -> List<BatteryId> {
  employed = Set.of(plain.relays.filter(is_one_battery).map(relay => relay.legs[0].battery))
  var ranked = List<(Bool, Int, Int, BatteryId)>()
  for id, battery in site.batteries {
    if not is_nearly_full(battery) { continue }
    drain = diagnosis.planned_drain([:battery(id)]).cautious
    runtime = forecast.runtime(100, drain, site.settings.reserve)
    ranked.push((employed.has(id), -runtime, -battery.charge, id))
  }

  ranked.sorted().map(it => it.3)
}

fn is_nearly_full(battery: Battery) -> Bool {
  battery.place is :ready and battery.charge < 100 and not stock.needs_a_charger(battery)
}

fn is_one_battery(relay: Relay) -> Bool { relay.is_complete() and relay.legs.size == 1 }

// Whether it has fewer gaps, or as many and fewer swaps, and leaves no running loan any shorter.
pub fn is_better(plan: Plan, other: Plan) -> Bool {
  trouble(plan) < trouble(other) and plan.gaps().all(gap => {
    gap.legs.is_empty() or gap.reach() >= other.reach_of(gap.job.scanner)
  })
}

fn trouble(plan: Plan) -> (Int, Int) {
  (plan.gaps().size, plan.assignments().sum(relay => relay.legs.size - 1))
}

// Whether it would run low too soon with the charge that it has now.
fn is_counted_on(id: BatteryId, plan: Plan, site: Warehouse, diagnosis: Diagnosis) -> Bool {
  Stay { job, leg } = plan.next_stay(id) else return false
  (setup, charge) = (job.setup(id), site.batteries[id].charge)
  forecast.runs_low(diagnosis, setup, charge, leg.from, site.settings.reserve) < leg.until
}
