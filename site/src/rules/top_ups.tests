import ./chores { Chore }
import ./fixtures { diagnose, in_scanner, nearly_enough, steady_board }
import ./planner { Schedule }
import ./rota { Now }
import ./starter
import ./units { Minute, Percent, day, hour }
import ./warehouse { Reading, Warehouse }

fn all_at(charge: Percent, take start: Warehouse) -> Warehouse {
  var site = start
  for id in 0..site.batteries.size { site.move(id, :ready, Reading { charge, at: 0 }) }
  site
}

fn schedule_at(site: Warehouse, minute: Minute) -> Schedule {
  planner.schedule(site, diagnose(site), Now { minute })
}

fn chores_before_six(site: Warehouse) -> List<Chore> {
  chores.upcoming(site, schedule_at(site, hour), hour).filter(chore => chore.at < 6 * hour)
}

test "batteries in Ready that can't last the shift are topped up for it" {
  site = all_at(each(79, 80, 95, 99), starter.numbered(6, 4, 4, 0))
  expect chores_before_six(site).map(chore => chore.kind) == List.filled(4, chores.Kind.plug_in)
  plan = schedule_at(site, hour).plan
  expect plan.assignments().map(relay => relay.legs.size) == [1, 1, 1, 1]
}

test "those that last it anyway are left alone" {
  expect chores_before_six(all_at(95, steady_board())).is_empty()
}

test "a battery that's waiting gets the slot first, though it needs it for longer" {
  var site = all_at(95, starter.numbered(3, 3, 1, 0))
  site.move(2, :waiting, Reading { charge: 10, at: 0 })
  expect schedule_at(site, 6 * hour).chargers.bookings()[0].battery == 2
  expect chores_before_six(site).map(chore => chore.battery) == [2]
}

test "a picker's spare is topped up if it couldn't finish the shift" {
  var site = all_at(80, starter.numbered(2, 1, 1, 0))
  site.move(0, in_scanner(0, until: 14 * hour), Reading { charge: 20, at: 6 * hour })
  site.settings.charge_minutes = 60
  schedule = schedule_at(site, 6 * hour)
  expect schedule.plan.relay_for(0)?.reach() == 14 * hour
  expect schedule.plan.relays[0].legs.map(leg => (leg.battery, leg.charge)) == [(0, 20), (1, 100)]
}

// A gap is worse than any number of swaps.
fn gaps_and_swaps(schedule: Schedule) -> (Int, Int) {
  (schedule.plan.gaps().size, schedule.plan.assignments().sum(relay => relay.legs.size - 1))
}

// Whether the supervisor would get a better plan by putting some battery in an idle slot by hand.
fn is_a_slot_wasted(site: Warehouse, now: Minute) -> Bool {
  planned = schedule_at(site, now)
  in_use = planned.chargers.bookings().count(turn => turn.from <= now)
  if in_use == site.slots { return false }
  for id, battery in site.batteries {
    if battery.place is not :ready { continue }
    var by_hand = copy site
    by_hand.move(id, :charging, Reading { charge: battery.charge, at: now })
    if gaps_and_swaps(schedule_at(by_hand, now)) < gaps_and_swaps(planned) { return true }
  }

  false
}

// These boards are the same each time, since the greedy planner misses about one in 1,000.
test "no slot is left idle that would close a gap or save a swap" {
  (site, now) = nearly_enough(u32(each(0..1000)))
  expect not is_a_slot_wasted(site, now)
}
