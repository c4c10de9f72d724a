import random
import ./chores { Chore }
import ./diagnosis { Diagnosis }
import ./fixtures { add_run, steady_board }
import ./parts { Place }
import ./planner { Schedule }
import ./rota { Now }
import ./starter
import ./units { Minute, Percent, day, hour }
import ./warehouse { Reading, Warehouse }

fn all_at(charge: Percent, take start: Warehouse) -> Warehouse {
  var site = start
  for id in 0..site.batteries.size { site.move(id, :ready, Reading { charge, at: 0 }) }
  site
}

fn schedule_at(site: Warehouse, minute: Minute) -> Schedule {
  planner.schedule(site, Diagnosis(site.runs, site.areas), Now { minute })
}

fn chores_before_six(site: Warehouse) -> List<Chore> {
  chores.upcoming(site, schedule_at(site, hour), hour).filter(chore => chore.at < 6 * hour)
}

test "batteries in Ready that can't last the shift are topped up for it" {
  site = all_at(each(79, 80, 95, 99), starter.numbered(6, 4, 4, 0))
  expect chores_before_six(site).map(chore => chore.kind) == List.filled(4, chores.Kind.plug_in)
  plan = schedule_at(site, hour).plan
  expect plan.assignments().map(relay => relay.legs.size) == [1, 1, 1, 1]
}

test "those that last it anyway are left alone" {
  expect chores_before_six(all_at(95, steady_board())).is_empty()
}

// Batteries that are much alike, at the desk at any time of day, for work that takes most of a
// charge. One scanner may be hungry.
fn nearly_enough(seed: u32) -> (Warehouse, Minute) {
  var rng = random.new(seed)
  (batteries, scanners) = (1 + rng.below(8), 1 + rng.below(4))
  var site = starter.numbered(batteries, scanners, rng.below(5), 0)
  site.settings.rota.per_day = 1 + rng.below(2)
  (back, extra) = (14 + rng.below(16), 10 * rng.below(2))
  for turn in 0..rng.below(3) * 4 * batteries {
    scanner = (turn + turn / batteries) % scanners
    add_run(edit site, turn % batteries, scanner, back - if scanner == 1 { extra } else { 0 }, 480)
  }

  for id in 0..batteries {
    (place, charge) = if rng.below(6) == 0 {
      (Place.waiting, rng.below(100))
    } else {
      (Place.ready, 80 + rng.below(21))
    }

    site.move(id, place, Reading { charge, at: 0 })
  }

  (site, day + rng.below(day))
}

// A gap is worse than any number of swaps.
fn trouble(schedule: Schedule) -> (Int, Int) {
  (schedule.plan.gaps().size, schedule.plan.assignments().sum(relay => relay.legs.size - 1))
}

// Whether the supervisor would get a better plan by putting some battery in an idle slot by hand.
fn is_a_slot_wasted(site: Warehouse, now: Minute) -> Bool {
  planned = schedule_at(site, now)
  in_use = planned.chargers.bookings().count(turn => turn.from <= now)
  if in_use == site.slots { return false }
  for id, battery in site.batteries {
    if battery.place is not :ready { continue }
    var by_hand = copy site
    by_hand.move(id, :charging, Reading { charge: battery.charge, at: now })
    if trouble(schedule_at(by_hand, now)) < trouble(planned) { return true }
  }

  false
}

test "no slot is left idle that would close a gap or save a swap" (seed: u32) {
  (site, now) = nearly_enough(seed)
  expect not is_a_slot_wasted(site, now)
}
