// Turns a schedule into the next things for the supervisor to do.
import ./parts { BatteryId, Place, ScannerId }
import ./plan { Relay }
import ./planner { Schedule }
import ./units { Minute }
import ./warehouse { Warehouse }

// Chores that are due together are done in this order. Pickers come first, and a slot is freed
// before it's refilled.
pub type Kind = swap | hand_out | take_back | unplug | plug_in

pub data Chore { kind: Kind, at: Minute, battery: BatteryId, to: Place }

// The soonest is first. There's at most one for each scanner, since the rest depend on it.
pub fn upcoming(site: Warehouse, schedule: Schedule, now: Minute) -> List<Chore> {
  var chores = at_chargers(site, schedule)
  for id, _ in site.scanners {
    if for_scanner(site, schedule, id, now) is some(chore) { chores.push(chore) }
  }

  chores.map(it => Chore { ..it, at: max(it.at, now) }).sorted_by(it => (it.at, Int(it.kind)))
}

fn for_scanner(site: Warehouse, schedule: Schedule, scanner: ScannerId, now: Minute) -> Chore? {
  relays = schedule.plan.relays.filter(it => it.job.scanner == scanner and not it.legs.is_empty())
  holder = site.battery_in(scanner) else return hand_out(site, try relays.first(), 0, :hand_out)
  loan = try site.batteries[holder].loan()

  // A loan that's still running has the scanner's first relay.
  var due = Int(loan.until), later = relays
  if relays.first() is some(running) and running.job.from < loan.until {
    if hand_out(site, running, 1, :swap) is some(swap) { return swap }
    due = running.legs[0].until
    later = copy relays[1..]
  }

  if later.first() is some(next) and next.job.from <= max(due, now) {
    if hand_out(site, next, 0, :swap) is some(swap) { return swap }
  }

  Chore { kind: :take_back, at: due, battery: holder, to: :waiting }
}

// A battery that's still in another scanner has to be taken back first.
fn hand_out(site: Warehouse, relay: Relay, leg_number: Size, kind: Kind) -> Chore? {
  leg = try relay.legs.get(leg_number)
  if site.batteries[leg.battery].place is :in_use(_) { return none }
  Chore { kind, at: leg.from, battery: leg.battery, to: :in_use(relay.job.loan()) }
}

// A battery that goes out first has no chore at the chargers yet.
fn at_chargers(site: Warehouse, schedule: Schedule) -> List<Chore> {
  var chores = List<Chore>()
  bookings = schedule.chargers.bookings()
  for id, battery in site.batteries {
    booking = bookings.first_where(it => it.battery == id) else continue
    chore = match battery.place {
      :waiting | :ready => Chore { kind: :plug_in, at: booking.from, battery: id, to: :charging }
      :charging => Chore {
        kind: :unplug,
        at: schedule.chargers.when_attended(booking.until),
        battery: id,
        to: :ready,
      }
      else => continue
    }

    if not goes_out_by(schedule, id, chore.at) { chores.push(chore) }
  }

  chores
}

fn goes_out_by(schedule: Schedule, battery: BatteryId, time: Minute) -> Bool {
  schedule.plan.relays.any(
    relay => relay.legs.any(leg => leg.battery == battery and leg.from <= time)
  )
}
