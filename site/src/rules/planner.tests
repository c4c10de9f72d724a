import ./fixtures { diagnose, in_scanner, nearly_enough, run, stocked }
import ./parts { Place, Run }
import ./rota { Rota }
import ./units { hour }
import ./warehouse { Reading }
import ./chores

// Most things drain 8% an hour. Battery 0 is worn, and scanner 0 is a little hungry.
fn history() -> List<Run> {
  var runs = List<Run>()
  for battery in 0..6 {
    for scanner in 0..3 {
      usual = if scanner == 0 { 10 } else { 8 }
      runs.extend(
        List.filled(4, run(battery, scanner, 0, if battery == 0 { usual * 2 } else { usual }))
      )
    }
  }

  runs
}

// There's one shift a day, from 06:00 to 14:00.
fn one_shift(batteries: Int, scanners: Int, slots: Int = 2) -> Warehouse {
  var site = stocked(batteries, scanners, slots: slots)
  site.settings.rota = Rota { per_day: 1 }
  site
}

fn schedule_at(site: Warehouse, minute: Minute) -> Schedule {
  schedule(site, Diagnosis(history(), site.areas), Now { minute })
}

// The batteries for each scanner, among the jobs that end at 14:00 on the first day.
fn batteries_today(relays: [Relay]) -> List<(Int, List<BatteryId>)> {
  today = relays.filter(relay => relay.job.until == 14 * hour)
  today.map(relay => (Int(relay.job.scanner), relay.legs.map(leg => leg.battery))).sorted()
}

test "a worn battery is left out while there are better ones" {
  plan = schedule_at(one_shift(3, 2), 5 * hour).plan
  expect batteries_today(plan.assignments()) == [(0, [1]), (1, [2])] and plan.gaps().is_empty()
}

test "a battery that can't last alone is never the whole assignment" {
  plan = schedule_at(one_shift(2, 2), 5 * hour).plan
  expect batteries_today(plan.assignments()) == [(0, [1])]
  expect batteries_today(plan.gaps()) == [(1, [])]
}

test "a swap can count on a battery that's yet to be charged" {
  var site = one_shift(2, 1)
  site.move(1, :waiting, Reading { charge: 0, at: 0 })
  schedule = schedule_at(site, 6 * hour)
  expect batteries_today(schedule.plan.assignments()) == [(0, [0, 1])]

  // The worn battery drains a little over 20% an hour there, so 90% lasts about four hours.
  swap = schedule.plan.assignments()[0].legs[1]
  expect 10 * hour <= swap.from < 10 * hour + 30 and swap.charge == 100

  site.set_slots(0)
  expect batteries_today(schedule_at(site, 6 * hour).plan.gaps()) == [(0, [])]
}

test "a battery that was handed out by hand gets a swap before an empty scanner gets anything" {
  var site = one_shift(2, 2)
  site.move(0, in_scanner(1, until: 14 * hour), Reading { charge: 100, at: 6 * hour })
  plan = schedule_at(site, 7 * hour).plan
  expect batteries_today(plan.assignments()) == [(1, [0, 1])]
  expect batteries_today(plan.gaps()) == [(0, [])]
}

test "a swap that's overdue is due now" {
  var site = one_shift(2, 1)
  site.move(0, in_scanner(0, until: 14 * hour), Reading { charge: 100, at: 6 * hour })
  expect schedule_at(site, 13 * hour).plan.assignments()[0].legs[1].from == 13 * hour
}

test "batteries that are out today are recharged for tomorrow" {
  var site = one_shift(2, 1)
  site.move(0, :suspect, Reading { charge: 100, at: 0 })
  site.move(1, in_scanner(0, until: 14 * hour), Reading { charge: 100, at: 6 * hour })
  schedule = schedule_at(site, 7 * hour)
  expect schedule.plan.assignments().map(it => (it.job.until / hour, it.legs[0].battery))
    == [(14, 1), (38, 1)]
  expect schedule.chargers.bookings().map(it => (it.battery, it.from))
    == [(1, 14 * hour), (1, 38 * hour)]
}

test "a worn battery is the last to get a charger" {
  var site = one_shift(3, 0, slots: 1)
  for id, charge in [70, 20, 40] { site.move(id, :waiting, Reading { charge, at: 0 }) }
  expect schedule_at(site, 6 * hour).chargers.bookings().map(it => it.battery) == [2, 1, 0]
}

type Few = Int where 0 <= it <= 3
type Hours = Int where 0 <= it <= 30
type Spot = waiting | charging | ready | suspect | out(Few, Hours)

fn place_at(spot: Spot) -> Place {
  match spot {
    :waiting => :waiting
    :charging => :charging
    :ready => :ready
    :suspect => :suspect
    :out(scanner, until) => in_scanner(scanner, area: scanner % 2, until: until * hour)
  }
}

test "no plan needs a battery in two places, or one that's set aside" (
  spots: List<(Spot, Percent)>,
  slots: Few,
  rota: Rota,
  hours: Hours,
) {
  var site = stocked(spots.size, 4, slots: slots)
  site.settings.rota = rota
  for id, (spot, charge) in spots {
    site.move(id, place_at(spot), Reading { charge, at: 0 }) catch _ { continue }
  }

  schedule = schedule_at(site, hours * hour)
  legs =
    schedule.plan.relays.flat_map(relay => relay.legs).map(it => (it.battery, it.from, it.until))
  stays = (legs + schedule.chargers.bookings().map(it => (it.battery, it.from, it.until))).sorted()
  for i, (battery, from, _) in stays {
    expect site.batteries[battery].place != :suspect
    expect i == 0 or stays[i - 1].0 != battery or stays[i - 1].2 <= from
  }

  expect schedule.chargers.slots.size == slots
}

test "each top-up closes a gap or saves a swap, and none gets a slot ahead of a waiting battery" (
  seed: u32,
) {
  (site, minute) = nearly_enough(seed)
  (diagnosis, now) = (diagnose(site), Now { minute })
  made = schedule(site, diagnosis, now)
  plugged_in = chores.upcoming(site, made, minute).filter(chore => chore.kind == :plug_in)
  topped_up =
    plugged_in.map(chore => chore.battery).filter(id => site.batteries[id].place is :ready)
  for id in topped_up {
    without = plan_once([], topped_up.filter(other => other != id), site, diagnosis, now)
    expect top_ups.is_better(made.plan, without.plan)
  }

  for chore in plugged_in {
    if topped_up.has(chore.battery) { continue }
    plain = chores.upcoming(site, plan_once([], [], site, diagnosis, now), minute)
    if plain.first_where(it => it.battery == chore.battery and it.kind == :plug_in) is some(usual) {
      expect chore.at <= usual.at
    }
  }
}
