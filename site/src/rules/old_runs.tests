// What becomes of runs from long ago, which a battery leaves behind when it goes out of use.
import random
import ./diagnosis { Diagnosis }
import ./fixtures { add_rounds, add_run, diagnose, hungry_board, low_at, repaired, steady_board }
import ./parts { BatteryId, Part, Place, ScannerId, Setup }
import ./starter
import ./units { Percent }
import ./verdicts { Verdict }
import ./warehouse { Reading, Warehouse }

// The steady board, after B-07 to B-12 have taken over for 12 ordinary rounds.
fn replaced(old_place: Place) -> Warehouse {
  var site = steady_board()
  for id in 0..6 {
    site.move(id, old_place, Reading { charge: 100, at: 0 })
    site.add_battery("B-{(id + 7).zero_pad(2)}", 100, 0)
  }

  add_rounds(edit site, 12, [40, 40, 40], first: 6)
  site
}

test "a scanner that goes hungry is found, though the batteries have been replaced" {
  var site = replaced(each(:retired, :suspect, :ready))
  add_rounds(edit site, 24, [40, 22, 40], first: 6)
  diagnosis = diagnose(site)
  expect diagnosis.blamed() == [:scanner(1)] and diagnosis.runs_of(:scanner(1)).size == 24
  expect diagnosis.model.factor(:scanner(1)) is some(factor) and factor.middle().is_near(1.3, 0.02)
  expect "14:40" <= low_at(site, 6, 1) <= "15:10" and "17:20" <= low_at(site, 6, 0) <= "17:50"
  for id in 0..12 { expect diagnosis.verdict(:battery(id)) == :sound }
}

test "heavier work doesn't make the new batteries Worn, and the old ones are planned for it too" {
  var site = replaced(each(:retired, :suspect, :ready))
  for _ in 0..8 {
    add_rounds(edit site, 3, [16, 16, 16], first: 6)
    expect diagnose(site).blamed().is_empty()
  }

  for battery in [6, 0] { expect "14:00" <= low_at(site, battery, 0) <= "14:30" }
}

// Repairs or retires S-2, and returns what ordinary runs come back with from then on.
fn deal_with_s2(edit site: Warehouse, is_retired: Bool) -> List<Percent?> {
  if is_retired {
    site.set_duty(1, :retired)
    return [40, none, 40]
  }

  site.record_repair(1, 0)
  [40, 40, 40]
}

test "an idle battery doesn't answer for a run that was put down to a hungry scanner" {
  var site = hungry_board()
  site.add_battery("B-07", 100, 0)
  for turn in 0..6 { add_run(edit site, 6, 2 * (turn % 2), 40, 480) }
  add_run(edit site, 6, 1, 10, 480)
  backs = deal_with_s2(edit site, each(false, true))
  for _ in 0..6 {
    add_rounds(edit site, 6, backs)
    expect diagnose(site).precautions.is_empty() and "17:20" <= low_at(site, 6, 0) <= "17:50"
  }
}

test "a battery whose runs were all in that scanner keeps its verdict while it's idle" {
  var site = hungry_board()
  site.add_battery("B-07", 100, 0)
  (minutes, verdict) = each((480, Verdict.sound), (320, Verdict.blamed))
  for _ in 0..each(4, 12) { add_run(edit site, 6, 1, 10, minutes) }
  expect diagnose(site).verdict(:battery(6)) == verdict
  backs = deal_with_s2(edit site, each(false, true))
  for _ in 0..6 {
    add_rounds(edit site, 6, backs)
    expect diagnose(site).verdict(:battery(6)) == verdict and diagnose(site).questions().is_empty()
  }
}

// The steady board, and B-07, which has had no runs.
fn with_a_spare() -> Warehouse {
  var site = steady_board()
  site.add_battery("B-07", 100, 0)
  site
}

test "an idle battery is judged by the runs around its own, if the scanner had only just gone bad" {
  var site = with_a_spare()
  add_rounds(edit site, each(2, 5, 8), [40, 10, 40])
  for _ in 0..each(1, 4) { add_run(edit site, 6, 1, 10, 480) }
  site.record_repair(1, 0)
  for _ in 0..3 {
    add_rounds(edit site, 9, [40, 40, 40])
    expect diagnose(site).verdict(:battery(6)) == :sound and low_at(site, 6, 0) >= "17:20"
  }
}

test "an idle battery doesn't answer for a change in the work just after its last run" {
  var site = with_a_spare()
  for turn in 0..6 { add_run(edit site, 6, turn % 3, 40, 480) }
  (back, low) = each((16, "14:10"), (57, "22:00"))
  add_rounds(edit site, 15, [back, back, back])
  expect diagnose(site).verdict(:battery(6)) == :sound and low_at(site, 6, 0) == low
}

test "batteries that were all worn are still Worn, long after new ones have shown that" {
  var site = starter.numbered(12, 3, 3, 0)
  add_rounds(edit site, 12, [10, 10, 10])
  add_rounds(edit site, each(3, 12, 36), [40, 40, 40], first: 6)
  expect diagnose(site).blamed() == List.filled_by(6, id => Part.battery(id))
  expect "13:30" <= low_at(site, 0, 0) <= "13:50"
}

test "an idle pair stays one question, which can still be settled" {
  var site = with_a_spare()
  site.add_scanner("S-4", 0)
  for _ in 0..4 { add_run(edit site, 6, 3, 10, 480) }
  add_rounds(edit site, 30, [40, 40, 40])
  expect diagnose(site).questions() == [[:battery(6), :scanner(3)]]
  expect low_at(site, 6, 0) == "13:25" and "13:20" <= low_at(site, 0, 3) <= "13:25"

  (back, culprit) = each((40, Part.battery(6)), (10, Part.scanner(3)))
  for battery in 0..3 { add_run(edit site, battery, 3, back, 480) }
  expect diagnose(site).blamed() == [culprit]
}

test "a battery that's back in use soon goes by its new runs, and nothing else answers for its old" {
  var site = with_a_spare()
  (before, after) = (each(10, 40), each(10, 40))
  for turn in 0..12 { add_run(edit site, 6, turn % 3, before, 480) }
  add_rounds(edit site, 30, [40, 40, 40])
  for turn in 0..3 {
    add_run(edit site, 6, turn, after, 480)
    add_rounds(edit site, 1, [40, 40, 40])
    blamed = diagnose(site).blamed()
    expect blamed.all(part => part == :battery(6))
    if turn > 0 or before == after { expect blamed.is_empty() == (after == 40) }
  }
}

test "an idle scanner keeps its verdict, and after a repair only an allowance that it had" {
  var hungry = hungry_board(), died = steady_board()
  add_run(edit died, 0, 1, 0, 400)
  add_rounds(edit hungry, 30, [40, none, 40])
  add_rounds(edit died, 30, [40, none, 40])
  expect diagnose(hungry).blamed() == [:scanner(1)] and diagnose(hungry).precautions.is_empty()
  expect "16:10" <= low_at(repaired(hungry, 1), 3, 1) <= "16:30"
  expect low_at(repaired(died, 1), 3, 1) <= "12:15"
}

test "one battery's runs alone don't make the others' old" {
  var site = steady_board()
  for turn in 0..100 { add_run(edit site, 0, turn % 3, 10, 480) }
  expect diagnose(site).blamed() == [:battery(0)] and low_at(site, 1, 0) >= "17:20"
}

// A made-up warehouse with two dry areas, and what's really wrong in it.
type World { site: Warehouse, rng: random.Rng, usual: F64 = 6.0, faults: List<Part> = [] }

fn World.new(seed: u32, batteries: Int, scanners: Int) -> World {
  var site = starter.numbered(batteries, scanners, 3, 0)
  site.add_area("Dock")
  World { site, rng: random.new(seed) }
}

// In percent an hour.
fn World.drain(self, parts: [Part]) -> F64 {
  @usual * F64(1.4).powi(parts.count(part => @faults.has(part)))
}

// Each run is within 4% of the true drain.
fn World.add_run(edit self, battery: BatteryId, scanner: ScannerId) {
  setup = Setup { battery, scanner, area: @rng.below(2) }
  used = 5.0 * @drain(setup.parts()) * (0.96 + 0.08 * @rng.float())
  add_run(
    edit @site,
    battery,
    scanner,
    100 - used.round().to_int_clamped(0, 100),
    300,
    area: setup.area,
  )
}

// These batteries have about this many runs each, in these scanners, in no order.
fn World.work(edit self, rounds: Int, batteries: [BatteryId], scanners: [ScannerId]) {
  for _ in 0..rounds * batteries.size {
    @add_run(batteries[@rng.below(batteries.size)], scanners[@rng.below(scanners.size)])
  }
}

// Whether the likeliest drain for that setup is within 7% of the true one, with no allowance.
fn World.is_known(self, diagnosis: Diagnosis, setup: Setup) -> Bool {
  planned = diagnosis.planned_drain(setup.parts()).likely.middle()
  (planned / @drain(setup.parts())).is_near(1.0, 0.07)
}

fn ids(from: Int, until: Int) -> List<Size> { List.filled_by(until - from, at => Size(from + at)) }

test "whatever has gone out of use, and whatever changes later, the page follows the recent runs" (
  seed: u32,
) {
  set_time_limit(120s)
  var rng = random.stream(seed, 1)
  (count, scanners) = (4 + rng.below(8), 4 + rng.below(3))

  // Some or all of the batteries are replaced, and maybe a scanner too.
  (gone, scanners_gone) = (1 + rng.below(count), rng.below(2))
  var world = World(seed, count + gone, scanners)
  world.work(12 + rng.below(12), ids(0, count), ids(0, scanners))
  (batteries, working) = (ids(gone, count + gone), ids(scanners_gone, scanners))
  world.work(12, batteries, working)

  match rng.below(5) {
    0 => world.faults = [:battery(batteries[0])]
    1 => world.faults = [:scanner(working[0])]
    2 => world.faults = [:area(1)]
    3 => world.usual *= 1.4
    else => world.usual /= 1.4
  }

  world.work(24 + rng.below(24), batteries, working)
  diagnosis = diagnose(world.site)
  expect diagnosis.blamed() == world.faults
  for battery in 0..count + gone {
    for scanner in 0..scanners {
      for area in 0..2 {
        expect world.is_known(diagnosis, Setup { battery, scanner, area })
      }
    }
  }
}

// Whether the spare's verdict and drain, and the scanner's drain, stay true all the way.
fn stands_throughout(seed: u32) -> Bool {
  var rng = random.stream(seed, 1)
  (count, scanners) = (5 + rng.below(8), 3 + rng.below(3))
  (spare, is_worn) = (count, rng.below(2) == 0)
  var world = World(seed, count + 1, scanners)
  world.faults = if is_worn { [:battery(spare), :scanner(0)] } else { [:scanner(0)] }
  world.work(12 + rng.below(12), ids(0, count), ids(0, scanners))

  // The spare's last runs, or its only ones, are in the hungry scanner.
  world.work(rng.below(2) * rng.below(8), [spare], ids(1, scanners))
  world.work(6 + rng.below(7), [spare], [0])
  verdict = diagnose(world.site).verdict(:battery(spare))
  expect verdict == if is_worn { :blamed } else { :sound }

  // That's repaired, taken out of use, both or neither, and some batteries may do all the work.
  if rng.below(3) != 0 {
    world.site.record_repair(0, 0)
    world.faults.retain(part => part != :scanner(0))
  }

  (batteries, working) = (ids(rng.below(count - 3), count), ids(rng.below(2), scanners))
  var has_stood = true
  for _ in 0..10 {
    world.work(1 + rng.below(6), batteries, working)
    diagnosis = diagnose(world.site)
    now = diagnosis.verdict(:battery(spare))
    expect now == verdict or now == :unsure
    has_stood = has_stood
      and now == verdict
      and world.is_known(diagnosis, Setup { battery: spare, scanner: 1, area: 0 })
      and world.is_known(diagnosis, Setup { battery: count - 1, scanner: 0, area: 0 })
  }

  has_stood
}

// In fleet 72, the spare had the scanner to itself for twelve runs, and is Unsure for a while, as
// README.md says it may be.
test "whatever the rest go on to do, what an idle battery's runs showed stands" {
  set_time_limit(120s)
  seed = u32(each(0..500))
  expect stands_throughout(seed) == (seed != 72)
}
