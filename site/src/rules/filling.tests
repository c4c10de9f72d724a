import random
import ./fixtures { add_run, end_of_shift, in_scanner, scrambled, stocked }
import ./parts { Place }
import ./sheet { back }
import ./units { hour }
import ./warehouse { Reading }

const all_three: List<Return> = [back(0), back(1, charge: 42), back(2, charge: 38)]

fn at(hours: Int, minutes: Int = 0) -> Now { Now { minute: hours * hour + minutes } }

fn lent(filled: Filled) -> List<BatteryId?> { filled.entries.rows.map(row => row.battery) }

fn shelves(filled: Filled) -> List<(BatteryId, Shelf)> {
  filled.entries.spots
    .filter(it => not filled.entries.lends(it.battery))
    .map(it => (it.battery, it.shelf))
}

test "it's for the shift that will be under way in 30 minutes" {
  expect fill(end_of_shift(), all_three, at(13, minutes: 29)).shift?.until == 14 * hour

  filled = fill(end_of_shift(), all_three, at(13, minutes: 30))
  expect filled.entries.rows.map(row => row.loan.until) == List.filled(3, 22 * hour)
  expect lent(filled) == [3, 4, 5] and filled.cuts.is_empty()
}

test "at closing time nothing goes out, and no slot is kept empty for the last half hour's work" {
  var site = end_of_shift(until: 22 * hour, slots: 2)
  for id in 3..6 { site.move(id, :suspect, Reading { charge: 100, at: 0 }) }
  filled = fill(site, all_three, at(21, minutes: 30))
  expect filled.entries.rows.is_empty()
  expect shelves(filled) == [(0, :charging), (1, :charging), (2, :waiting)]
}

test "a battery that goes out before it's full gives up its slot" {
  var site = end_of_shift(slots: 1)
  site.move(3, :charging, Reading { charge: 80, at: 13 * hour + 42 })
  filled = fill(site, all_three, at(14))
  expect filled.entries.rows.map(row => row.charge else 0).sorted() == [90, 100, 100]
  expect shelves(filled) == [(0, :waiting), (1, :charging), (2, :waiting)]
}

test "the batteries at the desk are listed only if they go on a charger or come off one" {
  var site = stocked(5, 1, slots: 3)
  site.set_duty(0, :spare)
  places: List<(Place, Int)> = [
    (:charging, 70), (:charging, 20), (:ready, 60), (:waiting, 50), (:waiting, 10),
  ]
  for id, (place, charge) in places { site.move(id, place, Reading { charge, at: 13 * hour }) }
  filled = fill(site, [], at(14))
  expect filled.entries.rows.is_empty()
  expect filled.entries.spots == [
    Spot { battery: 0, shelf: :ready, charge: 100, estimate: 100 },
    Spot { battery: 2, shelf: :charging, charge: 60 },
    Spot { battery: 3, shelf: :charging, charge: 50 },
  ]
}

test "a battery that's taken off its row stays on its charger, with the reading that it had" {
  var site = end_of_shift()
  site.move(3, :charging, Reading { charge: 50, at: 0 })
  var entries = fill(site, [back(0)], at(14)).entries
  expect entries.rows.map(row => row.battery) == [3]
  entries.rows[0].battery = none
  expect as_sheet(entries, [back(0)]).applied_to(site, 14 * hour).batteries[3] == site.batteries[3]
}

test "a loan is left out if its battery hasn't been handed in" {
  var site = stocked(1, 2)
  site.set_duty(0, :spare)
  site.move(0, in_scanner(0, until: 5 * hour + 35), Reading { charge: 100, at: 5 * hour + 35 })
  filled = fill(site, [], at(5, minutes: 35))
  expect lent(filled) == [none] and filled.cuts.get(1) == Cut { battery: 0, reason: :is_still_out }
}

// Any warehouse, with any readings for most of the batteries that are out.
fn anything(seed: u32) -> (Warehouse, List<Return>, Now) {
  (site, now) = scrambled(seed)
  var rng = random.stream(seed, 2), returns = List<Return>()
  for id, battery in site.batteries {
    if battery.place is not :in_use(_) or rng.below(4) == 0 { continue }
    charge = rng.below(battery.charge + 1)
    returns.push(Return { battery: id, charge, minutes_used: rng.below(600) })
  }

  (site, returns, now)
}

// It's about 14:00, there are few spares, one scanner is hungry, and some stay out.
fn scarce(seed: u32) -> (Warehouse, List<Return>, Now) {
  var rng = random.new(seed), returns = List<Return>()
  scanners = 2 + rng.below(9)
  var site = stocked(scanners + rng.below(scanners + 2), scanners, slots: rng.below(scanners))
  for _ in 0..rng.below(40) {
    (battery, scanner) = (rng.below(site.batteries.size), rng.below(scanners))
    left = if scanner == 1 { 10 } else { 40 }
    add_run(edit site, battery, scanner, left + rng.below(5), 8 * hour)
  }

  now = at(14, minutes: [0, -30, -15, rng.below(100) - 40][rng.below(4)])
  for id in 0..scanners {
    stays = rng.below(3) == 0
    until = 14 * hour + (if stays { rng.below(8 * hour) } else { 0 })
    site.move(id, in_scanner(id, until: until), Reading { charge: 100, at: 6 * hour })
    if not stays { returns.push(back(id, charge: 25 + rng.below(30))) }
  }

  for id in scanners..site.batteries.size {
    place: Place = if site.free_slots() > 0 and rng.below(2) == 0 { :charging } else { :ready }
    reading = Reading { charge: min(100, rng.below(200)), at: now.minute - rng.below(60) }
    site.move(id, place, reading)
  }

  (site, returns, now)
}

// Fills and records a sheet, and checks it against the plan. Returns why any loans were cut.
fn check_filling(start: Warehouse, returns: [Return], now: Now) -> ignorable List<Reason> {
  filled = fill(start, returns, now)
  var site = copy start
  expect review.record(edit site, as_sheet(filled.entries, returns), now) succeeds
  expect site.runs.size == start.runs.size + returns.size

  returned = sheet.with_returns(start, returns, now.minute)
  empty = List.filled_by(site.scanners.size, id => ScannerId(id)).filter(id => {
    site.scanners[id].duty == :working and returned.battery_in(id) is none
  })

  expect filled.entries.rows.map(row => row.loan.scanner)
    == if filled.shift is none { [] } else { empty }
  shift = filled.shift else return []
  planned = preview.plan_for(returned, now).during(shift)
  for row in filled.entries.rows {
    relay = planned.first_where(it => it.job.scanner == row.loan.scanner) else panic("it's planned")
    cut = filled.cuts.get(row.loan.scanner)
    expect (cut?.battery else (row.battery else -1)) == (relay.legs.first()?.battery else -1)
    expect row.loan.area == relay.job.area
    expect (row.loan.until < shift.until) == (cut is not none and row.battery is not none)
    expect site.battery_in(row.loan.scanner) == row.battery
  }

  filled.cuts.values().map(cut => cut.reason)
}

test "a filled sheet has the plan's loans or says why not, and is recorded as it is" (seed: u32) {
  (site, returns, now) = if each(true, false) { anything(seed) } else { scarce(seed) }
  check_filling(site, returns, now)
}

test "so is one whose loans have had to give way, for each of the reasons" {
  set_time_limit(120s)
  var reasons = Set<Reason>()
  for seed in [5252, 17769] {
    (site, returns, now) = anything(u32(seed))
    for reason in check_filling(site, returns, now) { reasons.add(reason) }
  }

  for seed in 0..1000 {
    (site, returns, now) = scarce(u32(seed))
    for reason in check_filling(site, returns, now) { reasons.add(reason) }
  }

  expect reasons.size == Reason.all.size
}
