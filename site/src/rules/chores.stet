// Turns a schedule into the next things for the supervisor to do.
import ./parts { BatteryId, Place, ScannerId }
import ./plan { Relay }
import ./planner { Schedule }
import ./units { Minute }
import ./warehouse { Warehouse }

// Chores that are due together are done in this order. Pickers come first, and a slot is freed
// before it's refilled.
pub type Kind = swap | hand_out | carry_on | take_back | unplug | plug_in

pub data Chore { kind: Kind, at: Minute, battery: BatteryId, to: Place }

// The soonest is first. There's at most one for each scanner, since the rest depend on it.
pub fn upcoming(site: Warehouse, schedule: Schedule, now: Minute) -> List<Chore> {
  var chores = at_chargers(site, schedule)
  for id, _ in site.scanners {
    if for_scanner(site, schedule, id, now) is some(chore) { chores.push(chore) }
  }

  chores.map(it => Chore { ..it, at: max(it.at, now) }).sorted_by(it => (it.at, Int(it.kind)))
}

fn for_scanner(site: Warehouse, schedule: Schedule, scanner: ScannerId, now: Minute) -> Chore? {
  relays = schedule.plan.relays.filter(it => it.job.scanner == scanner and not it.legs.is_empty())
  holder = site.battery_in(scanner) else return hand_out(site, schedule, try relays.first(), 0)
  loan = try site.batteries[holder].loan()

  // A loan that's still running has the scanner's first relay.
  var due = Int(loan.until), later = relays
  if relays.first() is some(running) and running.job.from < loan.until {
    if hand_out(site, schedule, running, 1) is some(swap) { return swap }
    due = running.legs[0].until
    later = copy relays[1..]
  }

  if later.first() is some(next) and next.job.from <= max(due, now) {
    if hand_out(site, schedule, next, 0) is some(chore) { return chore }
  }

  Chore { kind: :take_back, at: due, battery: holder, to: :waiting }
}

// It's none if the battery has somewhere else to be first.
fn hand_out(site: Warehouse, schedule: Schedule, relay: Relay, leg_number: Size) -> Chore? {
  leg = try relay.legs.get(leg_number)
  holder = site.battery_in(relay.job.scanner)
  kind: Kind = if holder is none {
    :hand_out
  } else if holder == leg.battery {
    :carry_on
  } else {
    :swap
  }

  is_busy = site.batteries[leg.battery].place is :in_use(_)
    or goes_out_by(schedule, leg.battery, leg.from - 1)
  if is_busy and kind != :carry_on { return none }
  Chore { kind, at: leg.from, battery: leg.battery, to: :in_use(relay.job.loan()) }
}

// A battery that goes out first has no chore at the chargers yet.
fn at_chargers(site: Warehouse, schedule: Schedule) -> List<Chore> {
  var chores = List<Chore>()
  bookings = schedule.chargers.bookings()
  for id, battery in site.batteries {
    booking = bookings.first_where(it => it.battery == id) else continue
    chore = match battery.place {
      :waiting | :ready => Chore { kind: :plug_in, at: booking.from, battery: id, to: :charging }
      :charging => Chore {
        kind: :unplug,
        at: schedule.chargers.when_attended(booking.until),
        battery: id,
        to: :ready,
      }
      else => continue
    }

    if not goes_out_by(schedule, id, chore.at) { chores.push(chore) }
  }

  chores
}

fn goes_out_by(schedule: Schedule, battery: BatteryId, time: Minute) -> Bool {
  schedule.plan.relays.any(
    relay => relay.legs.any(leg => leg.battery == battery and leg.from <= time)
  )
}
