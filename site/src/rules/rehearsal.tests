// Acts out plans a minute at a time, with sums of its own. That checks what the proofs take as
// given, such as the forecast's arithmetic, and what they leave out, such as a job that's never
// planned.
import ./chores
import ./diagnosis { Diagnosis }
import ./fixtures { diagnose, scrambled }
import ./model { Drain }
import ./parts { BatteryId, Part }
import ./plan { Job, Leg }
import ./planner { Schedule }
import ./rota { Now }
import ./units { Minute, day }
import ./warehouse { Warehouse }

type Rehearsal { site: Warehouse, now: Now, diagnosis: Diagnosis, schedule: Schedule }

fn rehearse(seed: u32) -> Rehearsal {
  (site, now) = scrambled(seed)
  diagnosis = diagnose(site)
  schedule = planner.schedule(site, diagnosis, now)
  Rehearsal { site, now, diagnosis, schedule }
}

fn Rehearsal.drain(self, battery: BatteryId, scanner: Size, area: Size) -> Drain {
  @diagnosis.planned_drain([Part.battery(battery), :scanner(scanner), :area(area)])
}

fn Rehearsal.stays(self, battery: BatteryId) -> List<(Job, Leg)> {
  @schedule.plan.relays.flat_map(
    relay => relay.legs.filter(it => it.battery == battery).map(it => (relay.job, it))
  )
}

// How many slots have this battery in that minute.
fn Rehearsal.turns(self, battery: BatteryId, minute: Minute) -> Int {
  @schedule.chargers.slots.sum(
    slot => slot.bookings.count(it => it.battery == battery and it.from <= minute < it.until)
  )
}

// The charge that a battery should have reached since its last reading.
fn Rehearsal.opening_charge(self, id: BatteryId) -> F64 {
  battery = @site.batteries[id]
  minutes = F64(max(0, @now.minute - battery.since))
  change = match battery.place {
    :charging => 100.0 * minutes / F64(@site.settings.charge_minutes)
    :in_use(loan) => -@drain(id, loan.scanner, loan.area).likely.middle() * minutes / 60.0
    else => 0.0
  }

  (F64(battery.charge) + change).clamp(0.0, 100.0)
}

test "each battery is in one place, and has the charge that's counted on when it goes out" (
  seed: u32,
) {
  it = rehearse(seed)
  for id, _ in it.site.batteries {
    stays = it.stays(id)
    var charge = it.opening_charge(id)
    for minute in it.now.minute..it.now.minute + 2 * day {
      for (_, leg) in stays {
        if leg.from != minute { continue }

        // The plan rounds to the nearest percent after a scanner, and down after a charger.
        expect charge - 1.501 < F64(leg.charge) < charge + 0.501
        charge = F64(leg.charge)
      }

      out = stays.filter(((_, leg)) => leg.from <= minute < leg.until)
      expect out.size + it.turns(id, minute) <= 1
      for (job, _) in out {
        charge -= it.drain(id, job.scanner, job.area).likely.middle() / 60.0
      }

      charge += F64(it.turns(id, minute)) * 100.0 / F64(it.site.settings.charge_minutes)
      charge = charge.clamp(0.0, 100.0)
    }
  }
}

test "on a busy day, a battery is swapped before its reserve, and not five minutes sooner" (
  seed: u32,
) {
  it = rehearse(seed)
  reserve = F64(it.site.settings.reserve)
  for relay in it.schedule.plan.relays {
    for number, leg in relay.legs {
      battery = it.site.batteries[leg.battery]
      is_out = number == 0 and battery.loan() == relay.job.loan()
      (charge, since) = if is_out {
        (battery.charge, battery.since)
      } else {
        (leg.charge, leg.from)
      }

      a_minute = it.drain(leg.battery, relay.job.scanner, relay.job.area).cautious / 60.0
      left = F64(charge) - a_minute * F64(leg.until - since)
      expect left > reserve - 0.001 or leg.until <= max(since, leg.from)
      expect left - 5.0 * a_minute < reserve + 0.001 or leg.until == relay.job.until
    }
  }
}

test "the timetable starts with what's on the chargers, and books nothing else in the past" (
  seed: u32,
) {
  it = rehearse(seed)
  for id, battery in it.site.batteries {
    turns = it.schedule.chargers.bookings().filter(turn => turn.battery == id)
    is_taken_at_once = it.stays(id).any(((_, leg)) => leg.from <= battery.since)
    is_seated = battery.place is :charging and not is_taken_at_once
    if is_seated {
      expect turns[0].from == battery.since and turns[0].charge == battery.charge
    }

    expect turns[(if is_seated { 1 } else { 0 })..].all(turn => turn.from >= it.now.minute)
  }
}

test "each minute of a working scanner's shifts is in one assignment or one gap" (seed: u32) {
  it = rehearse(seed)
  for id, scanner in it.site.scanners {
    jobs = it.schedule.plan.relays.map(relay => relay.job).filter(job => job.scanner == id)
    lent_until = max(it.now.minute, it.site.loan_to(id)?.until else 0)
    shifts = it.site.settings.rota.shifts_ahead(it.now)
    for minute in it.now.minute..it.now.minute + 2 * day {
      // Nothing new is sent out for less than the last half hour of a shift.
      is_worked =
        shifts.any(shift => shift.from <= minute < shift.until and shift.until - lent_until >= 30)
      needs_power = minute < lent_until or (scanner.duty == :working and is_worked)
      expect jobs.count(job => job.from <= minute < job.until) == if needs_power { 1 } else { 0 }
    }
  }
}

test "a battery that's out and will run low has a chore by then, which is its swap if it has one" (
  seed: u32,
) {
  it = rehearse(seed)
  upcoming = chores.upcoming(it.site, it.schedule, it.now.minute)
  for id, battery in it.site.batteries {
    loan = battery.loan() else continue
    relay = it.schedule.plan.relay_for(loan.scanner) else continue
    if loan.until <= it.now.minute or relay.legs[0].until == loan.until { continue }
    due = upcoming.filter(chore => chore.at == relay.legs[0].until)
    if relay.legs.get(1) is some(spare) {
      expect due.any(
        chore => chore.kind == :swap
          and chore.battery == spare.battery
          and chore.to == battery.place
      )
    } else {
      expect due.any(chore => chore.kind == :take_back and chore.battery == id)
    }
  }
}
