// Small warehouses for the tests of the rules.
import random
import ./diagnosis { Diagnosis }
import ./parts { AreaId, BatteryId, Loan, Place, Run, ScannerId, Setup }
import ./plan { Relay }
import ./preview
import ./rota { Now, Rota }
import ./starter
import ./units { Minute, Percent, Stamp, day, hour }
import ./warehouse { Reading, Settings, Slots, Warehouse }

// Every battery is full and ready. Area 0 is dry, area 1 is cold, and the scanners work in area 0.
pub fn stocked(batteries: Int, scanners: Int, slots: Slots = 2) -> Warehouse {
  var site = Warehouse()
  site.set_slots(slots)
  site.add_area("Dry")
  site.add_area("Freezer", is_cold: true)
  for id in 0..batteries { site.add_battery("B{id}", 100, 0) }
  for id in 0..scanners { site.add_scanner("S{id}", 0) }
  site
}

pub fn in_scanner(scanner: ScannerId, area: AreaId = 0, until: Stamp = 480) -> Place {
  :in_use(Loan { scanner, area, until })
}

// A run of five hours from a full charge, which drains this many percent an hour.
pub fn run(battery: BatteryId, scanner: ScannerId, area: AreaId, drain: Int) -> Run {
  setup = Setup { battery, scanner, area }
  Run { setup, charge_out: 100, charge_back: 100 - 5 * drain, minutes: 300, ended: 0 }
}

// A small warehouse at any time of day, with an uneven history and batteries in every sort of
// place. Some loans are overdue, and a few readings were taken by a clock that was ahead.
pub fn scrambled(seed: u32) -> (Warehouse, Now) {
  var rng = random.new(seed)
  (batteries, scanners) = (1 + rng.below(10), 1 + rng.below(4))
  var site = stocked(batteries, scanners, slots: rng.below(4))
  rota = Rota { first_start: rng.below(day), hours: 1 + rng.below(8), per_day: 1 + rng.below(3) }
  site.settings = Settings { rota, charge_minutes: 10 + rng.below(400), reserve: rng.below(30) }
  site.set_home(0, rng.below(2))
  if rng.below(4) == 0 { site.set_duty(rng.below(scanners), :spare) }

  for _ in 0..rng.below(20) {
    (battery, scanner, area) = (rng.below(batteries), rng.below(scanners), rng.below(2))
    used = 35 + rng.below(8) + 18 * [battery % 3, scanner % 3, area].count(it => it == 1)
    site.move(battery, in_scanner(scanner, area: area), Reading { charge: 100, at: 0 })
    site.move(battery, :ready, Reading { charge: 100 - used, at: 300, minutes_used: 300 })
  }

  site.set_trials([Setup { battery: rng.below(batteries), scanner: rng.below(scanners), area: 0 }])
  now = Now { minute: day + rng.below(day), utc_offset: 30 * rng.below(48) - 720 }
  for id in 0..batteries {
    loan =
      in_scanner(rng.below(scanners), area: rng.below(2), until: now.minute - 60 + rng.below(600))
    places: List<Place> = [
      :waiting,
      :charging,
      :charging,
      :ready,
      :suspect,
      :retired,
      loan,
      loan,
      loan,
    ]
    reading = Reading { charge: min(100, rng.below(140)), at: now.minute + 10 - rng.below(200) }
    site.move(id, places[rng.below(places.size)], reading) catch _ { continue }
  }

  (site, now)
}

// Records a run from a full charge, and leaves the battery full and in Ready.
pub fn add_run(
  edit site: Warehouse,
  battery: BatteryId,
  scanner: ScannerId,
  back: Percent,
  minutes: Stamp,
  area: AreaId = 0,
) {
  at = site.runs.size
  site.move(battery, in_scanner(scanner, area: area), Reading { charge: 100, at })
  site.move(battery, :ready, Reading { charge: back, at, minutes_used: minutes })
  site.move(battery, :ready, Reading { charge: 100, at })
}

// In each round, six batteries have a run each and move on to the next scanner. There's a charge to
// come back with for each scanner that's in use. A run takes eight hours, unless it's B-05's.
pub fn add_rounds(
  edit site: Warehouse,
  count: Int,
  backs: [Percent?],
  first: BatteryId = 0,
  area: AreaId = 0,
  minutes_of_b05: Stamp = 8 * hour,
) {
  scanners = List.filled_by(backs.size, id => id).filter(id => backs[id] is not none)
  for round in 0..count {
    for at in 0..6 {
      (battery, scanner) = (first + at, scanners[(at + round) % scanners.size])
      minutes = if battery == 4 { minutes_of_b05 } else { 8 * hour }
      back = backs[scanner] else panic("it's in use")
      add_run(edit site, battery, scanner, back, minutes, area: area)
    }
  }
}

// Six batteries and three scanners, after 12 rounds in which every run came back at 40%.
pub fn steady_board() -> Warehouse {
  var site = starter.numbered(6, 3, 3, 0)
  add_rounds(edit site, 12, [40, 40, 40])
  site
}

// The same, but S-2's runs came back at 10%.
pub fn hungry_board(minutes_of_b05: Stamp = 8 * hour) -> Warehouse {
  var site = starter.numbered(6, 3, 3, 0)
  add_rounds(edit site, 12, [40, 10, 40], minutes_of_b05: minutes_of_b05)
  site
}

pub fn diagnose(site: Warehouse) -> Diagnosis { Diagnosis(site.runs, site.areas) }

pub fn repaired(site: Warehouse, scanner: ScannerId) -> Warehouse {
  var changed = copy site
  changed.record_repair(scanner, 0)
  changed
}

// The steady board, where B-01 to B-03 have been in S-1 to S-3 for the shift that ends then.
pub fn end_of_shift(until: Stamp = 14 * hour, slots: Slots = 3) -> Warehouse {
  var site = steady_board()
  site.set_slots(slots)
  for id in 0..3 {
    site.move(id, in_scanner(id, until: until), Reading { charge: 100, at: until - 8 * hour })
  }

  site
}

// The same, but B-06 is in Suspect, and B-03 is needed for six hours more. It lasts for 3 h 35.
pub fn one_still_out(until: Stamp = 14 * hour, slots: Slots = 0) -> Warehouse {
  var site = steady_board()
  site.set_slots(slots)
  for id, end in [until, until, until + 6 * hour] {
    site.move(id, in_scanner(id, until: end), Reading { charge: 100, at: until - 8 * hour })
  }

  set_aside(site, [5])
}

pub fn set_aside(site: Warehouse, batteries: [BatteryId]) -> Warehouse {
  var changed = copy site
  for id in batteries { changed.move(id, :suspect, Reading { charge: 100, at: 0 }) }
  changed
}

// The plan for a full battery that's lent from 06:00 until 14:00.
pub fn morning_loan(site: Warehouse, battery: BatteryId, scanner: ScannerId) -> Relay {
  var lent = copy site
  lent.move(battery, in_scanner(scanner, until: 14 * hour), Reading { charge: 100, at: 6 * hour })
  plan = preview.plan_for(lent, Now { minute: 6 * hour })
  plan.relay_for(scanner) else panic("every running loan is planned")
}

pub fn has_a_swap(site: Warehouse, battery: BatteryId, scanner: ScannerId) -> Bool {
  morning_loan(site, battery, scanner).legs.size > 1
}

// When that plan has the battery running low, such as "17:35". A later day's hours go on past 23.
pub fn low_at(site: Warehouse, battery: BatteryId, scanner: ScannerId) -> Text {
  minute = morning_loan(site, battery, scanner).legs[0].runs_low
  "{(minute / hour).zero_pad(2)}:{(minute % hour).zero_pad(2)}"
}

// A sound fleet of any shape, with 50 runs or more in area 0. Its work is steady or uneven, some
// batteries keep to one scanner, and the last battery and scanner may have had few runs or none.
pub fn seasoned(seed: u32) -> Warehouse {
  var rng = random.new(seed)
  (batteries, scanners) = (3 + rng.below(12), 3 + rng.below(4))
  var site = stocked(batteries, scanners)
  (unevenness, has_a_pair) = (0.04 * F64(rng.below(3)), rng.below(3) == 0)

  // The work may have moved to area 1, so that few of area 0's runs still count, or none.
  count = 50 + rng.below(40)
  for turn in 0..count + [0, 0, rng.below(15 * batteries)][rng.below(3)] {
    var battery = rng.below(batteries - 1), scanner = rng.below(scanners - 1)
    if has_a_pair and (battery == 0 or scanner == 0) { (battery, scanner) = (0, 0) }
    if rng.below(40) == 0 { battery = batteries - 1 }
    if rng.below(40) == 0 { scanner = scanners - 1 }
    used = (60.0 * (1.0 + unevenness * (2.0 * rng.float() - 1.0))).round().to_int_clamped(0, 100)
    add_run(
      edit site,
      battery,
      scanner,
      100 - used,
      8 * hour,
      area: if turn < count { 0 } else { 1 },
    )
  }

  site
}

// Adds a run in area 0, which may be anything from far too slow to absurdly fast. Returns its
// setup.
pub fn add_any_run(edit site: Warehouse, seed: u32) -> Setup {
  var rng = random.stream(seed, 1)
  (battery, scanner) = (rng.below(site.batteries.size), rng.below(site.scanners.size))
  back = if rng.below(2) == 0 { 0 } else { rng.below(101) }
  minutes = rng.below([40, 120, 600, 600, 6000][rng.below(5)])
  add_run(edit site, battery, scanner, back, minutes)
  Setup { battery, scanner, area: 0 }
}

// 300 batteries and 200 slots, where each scanner has had one run, with the battery of its number.
pub fn after_a_first_shift(backs: [Percent]) -> Warehouse {
  var site = starter.numbered(300, backs.size, 200, 0)
  for id, back in backs { add_run(edit site, id, id, back, 8 * hour) }
  site
}

// Batteries that are much alike, at the desk at any time of day, for work that takes most of a
// charge. One scanner may be hungry.
pub fn nearly_enough(seed: u32) -> (Warehouse, Minute) {
  var rng = random.new(seed)
  (batteries, scanners) = (1 + rng.below(8), 1 + rng.below(4))
  var site = starter.numbered(batteries, scanners, rng.below(5), 0)
  site.settings.rota.per_day = 1 + rng.below(2)
  (back, extra) = (14 + rng.below(16), 10 * rng.below(2))
  for turn in 0..rng.below(3) * 4 * batteries {
    scanner = (turn + turn / batteries) % scanners
    add_run(edit site, turn % batteries, scanner, back - if scanner == 1 { extra } else { 0 }, 480)
  }

  for id in 0..batteries {
    (place, charge) = if rng.below(6) == 0 {
      (Place.waiting, rng.below(100))
    } else {
      (Place.ready, 80 + rng.below(21))
    }

    site.move(id, place, Reading { charge, at: 0 })
  }

  (site, day + rng.below(day))
}
