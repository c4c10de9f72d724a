import random
import ./fixtures { add_any_run, add_run, diagnose, low_at, run, seasoned, steady_board }

const areas: List<Area> = [Area { name: "Dry" }, Area { name: "Freezer", is_cold: true }]

// Four batteries each take a turn in three scanners, at the usual 8% an hour.
fn ordinary_runs() -> List<Run> {
  var runs = List<Run>()
  for battery in 0..4 {
    for scanner in 0..3 { runs.push(run(battery, scanner, 0, 8)) }
  }

  runs
}

fn after_ordinary_runs(more: [Run]) -> Diagnosis { Diagnosis(ordinary_runs() + more, areas) }

fn is_about(value: F64, expected: F64) -> Bool { (value / expected - 1.0).abs() < 0.05 }

const locked_pair: List<Run> = [run(9, 9, 0, 12), run(9, 9, 0, 12), run(9, 9, 0, 12)]

test "with no history, nobody is blamed and predictions are cautious" {
  diagnosis = Diagnosis([], areas)
  expect diagnosis.blamed().is_empty() and diagnosis.questions().is_empty()
  dry = diagnosis.model.drain([:battery(0), :scanner(0), :area(0)])
  expect is_about(dry.likely.high, 8.0) and 11.0 < dry.cautious < 90.0 / 8.0
  expect is_about(diagnosis.model.drain([:area(1)]).likely.low, 11.4)
}

test "a worn battery, a hungry scanner and a cold room are told apart" {
  worn = [run(4, 0, 0, 12), run(4, 1, 0, 12)]
  hungry = [run(0, 3, 0, 12), run(1, 3, 0, 12)]
  cold = [run(2, 0, 1, 12), run(3, 1, 1, 12)]
  diagnosis = after_ordinary_runs(worn[..] + hungry + cold)
  expect diagnosis.blamed() == [:battery(4), :scanner(3), :area(1)]
  expect diagnosis.questions().is_empty()
  expect diagnosis.model.factor(:battery(4)) is some(factor) and is_about(factor.low, 1.5)

  // These two have never met, and their factors multiply.
  expect is_about(diagnosis.model.drain([:battery(4), :scanner(3), :area(0)]).likely.low, 18.0)
}

test "a fast pair is one question, and each is planned for as if it were at fault" {
  diagnosis = after_ordinary_runs(locked_pair)
  expect diagnosis.blamed().is_empty()
  expect diagnosis.questions() == [[:battery(9), :scanner(9)]]
  for (battery, scanner) in [(9, 0), (0, 9)] {
    drain = diagnosis.model.drain([:battery(battery), :scanner(scanner)])
    expect is_about(drain.likely.low, 8.0) and is_about(drain.likely.high, 12.0)
    expect drain.cautious > 12.0
  }
}

// The search finds that batteries 1 and 2 could stand in for the dock, and stops before it tries
// scanner 1 in battery 2's place.
test "a pair is planned for alike, even if the search only thought of one half" {
  dry_areas = [Area { name: "Dry" }, Area { name: "Dock" }]
  model = Diagnosis([run(0, 0, 0, 8), run(1, 0, 1, 15), run(2, 1, 1, 15)], dry_areas).model
  (battery, scanner) = each((2, 0), (0, 1))
  drain = model.drain([:battery(battery), :scanner(scanner), :area(0)])
  expect is_about(drain.likely.low, 8.3) and is_about(drain.likely.high, 14.1)
  expect drain.cautious > 15.0
  expect model.factor(:battery(2)) == model.factor(:scanner(1))

  // Together, they drain as they were seen to, so the fault isn't counted twice.
  together = model.drain([:battery(2), :scanner(1), :area(1)]).likely
  expect is_about(together.low, 14.7) and is_about(together.high, 14.7)
}

test "halves of two fast pairs could be both at fault, or neither" {
  diagnosis = after_ordinary_runs(locked_pair + List.filled(3, run(8, 8, 0, 12)))
  drain = diagnosis.model.drain([:battery(9), :scanner(8), :area(0)])
  expect is_about(drain.likely.low, 8.3) and is_about(drain.likely.high, 17.5)
}

test "a swap settles the pair, either way" {
  expect after_ordinary_runs(locked_pair + [run(9, 0, 0, 12), run(0, 9, 0, 8)]).blamed()
    == [:battery(9)]
  expect after_ordinary_runs(locked_pair + [run(9, 0, 0, 8), run(0, 9, 0, 12)]).blamed()
    == [:scanner(9)]
}

test "a scanner that never leaves the freezer isn't blamed for the cold" {
  diagnosis = after_ordinary_runs([run(0, 5, 1, 12), run(1, 5, 1, 12), run(2, 5, 1, 12)])
  expect diagnosis.blamed().is_empty()
  expect diagnosis.questions() == [[:scanner(5), :area(1)]]
}

test "a battery that lasts unusually long isn't a fault, and doesn't make the rest look worn" {
  diagnosis = after_ordinary_runs([run(4, 0, 0, 5), run(4, 1, 0, 5), run(4, 2, 0, 5)])
  expect diagnosis.blamed().is_empty() and diagnosis.questions().is_empty()
}

test "in a noisy rotation, just the planted faults are blamed" {
  var rng = random.new(each(0..20)), history = List<Run>()
  for _ in 0..160 {
    (battery, scanner, area) = (rng.below(16), rng.below(6), rng.below(2))
    faults = [battery == 3, battery == 11, scanner == 2, area == 1].count(it => it)
    used = 20.0 * F64(1.4).powi(faults) * (0.08 * rng.normal()).exp()
    back = 100 - used.round().to_int_clamped(0, 100)
    history.push(Run { ..run(battery, scanner, area, 0), charge_back: back, minutes: 150 })
  }

  expect Diagnosis(history, areas).blamed() == [:battery(3), :battery(11), :scanner(2), :area(1)]
}

type Few = Int where 0 <= it <= 2

test "any history gives finite predictions" (rows: List<(Few, Few, Bool, u8, u32)>) {
  history = rows.map(((battery, scanner, is_cold, back, minutes)) => {
    area = if is_cold { 1 } else { 0 }
    Run { ..run(battery, scanner, area, 0), charge_back: back % 101, minutes: minutes / 2 }
  })

  drain = Diagnosis(history, areas).model.drain([:battery(0), :scanner(0), :area(1)])
  expect 0.0 < drain.likely.low <= drain.likely.high < drain.cautious < F64.infinity()
}

test "if every battery drains fast, that's the usual drain and nobody's fault" {
  history = ordinary_runs().map(it => Run { ..it, minutes: 80 })
  diagnosis = Diagnosis(history, areas)
  expect diagnosis.blamed().is_empty() and diagnosis.questions().is_empty()
  expect is_about(diagnosis.model.drain([]).likely.low, 30.0)
}

test "in a sound fleet, nothing is blamed however uneven the work is" {
  var rng = random.new(each(0..30)), history = List<Run>()
  scatter = each(0.05, 0.2)
  for _ in 0..100 {
    back = 100 - (40.0 * (scatter * rng.normal()).exp()).round().to_int_clamped(0, 100)
    history.push(Run { ..run(rng.below(16), rng.below(6), 0, 0), charge_back: back })
  }

  expect Diagnosis(history, areas).blamed().is_empty()
}

test "a pair that drains four times too fast isn't planned for as if each half drained twice" {
  diagnosis = after_ordinary_runs(List.filled(3, Run { ..run(9, 9, 0, 16), minutes: 150 }))
  (battery, scanner) = each((9, 0), (0, 9))
  drain = diagnosis.model.drain([:battery(battery), :scanner(scanner), :area(0)])
  expect drain.cautious > 32.0 and drain.likely.low < 9.0
}

type Tenths = Int where 13 <= it <= 80
type RunCount = Int where 1 <= it <= 12
type Tie = battery_and_scanner | scanner_and_area | battery_and_area | all_three

test "however fast twins drain, any one of them is planned for as if it were all to blame" (
  tie: Tie,
  times_usual: Tenths,
  count: RunCount,
  is_cold: Bool,
) {
  // A part that isn't one of the twins is an ordinary one, and changes from run to run.
  history = List.filled_by(count, i => {
    battery = if tie == :scanner_and_area { i % 4 } else { 9 }
    scanner = if tie == :battery_and_area { i % 3 } else { 9 }
    area = if tie == :battery_and_scanner { 0 } else { 1 }
    Run { ..run(battery, scanner, area, 16), minutes: 6000 / times_usual }
  })

  together = evidence.drain_of(history[0])
  diagnosis = Diagnosis(ordinary_runs() + history, [areas[0], Area { name: "Yard", is_cold }])
  for setup in [run(9, 0, 0, 0).setup, run(0, 9, 0, 0).setup, run(0, 0, 1, 0).setup] {
    if setup.parts().all(part => diagnosis.twins(part).is_empty()) { continue }
    drain = diagnosis.model.drain(setup.parts())
    expect drain.cautious > 0.95 * together
  }
}

test "a first run in a cold area doesn't make every other battery look twice as weak" {
  model = Diagnosis([run(0, 0, 1, 12)], areas).model
  expect 12.0 < model.drain([:battery(1), :scanner(1), :area(1)]).cautious < 16.0
}

test "a battery that goes flat in 32 minutes doesn't cut the plans of the others" {
  var site = steady_board()
  expect low_at(site, 1, 1) == "17:35"
  add_run(edit site, 0, 0, 0, 32)
  expect low_at(site, 1, 1) >= "16:30"
}

test "one death after two ordinary runs doesn't make a battery Worn" {
  var site = steady_board()
  site.add_battery("B-07", 100, 0)
  for scanner in 1..=2 { add_run(edit site, 6, scanner, 40, 480) }
  add_run(edit site, 6, 0, 0, 400)
  expect diagnose(site).blamed().is_empty()
}

test "a battery that dies six times running is Worn" {
  var site = steady_board()
  for turn in 0..6 { add_run(edit site, 0, turn % 3, 0, 400) }
  expect diagnose(site).blamed() == [:battery(0)]
}

// These fleets are the same each time, since about one in 2,000 fails, as README.md explains.
test "in an area with fifty runs, one more adds at most a tenth to other equipment's drain" {
  set_time_limit(120s)
  seed = u32(each(0..2000))
  var site = seasoned(seed)
  before = diagnose(site)
  used = add_any_run(edit site, seed)
  after = diagnose(site)
  for battery, _ in site.batteries {
    for scanner, _ in site.scanners {
      if battery == used.battery or scanner == used.scanner { continue }
      parts: List<Part> = [:battery(battery), :scanner(scanner), :area(0)]
      expect after.model.drain(parts).cautious <= 1.1 * before.model.drain(parts).cautious
    }
  }
}

test "in a sound fleet, no one run gets anything blamed" {
  set_time_limit(120s)
  seed = u32(each(0..2000))
  var site = seasoned(seed)
  _ = add_any_run(edit site, seed)
  expect diagnose(site).blamed().is_empty()
}

test "one death doesn't get a battery blamed, though its ordinary runs were a tenth over" {
  var site = steady_board()
  site.add_battery("B-07", 100, 0)
  for turn in 0..each(1, 2, 3) { add_run(edit site, 6, turn % 3, 34, 480) }
  add_run(edit site, 6, 0, 0, each(32, 400))
  expect diagnose(site).blamed().is_empty()
}

test "however many times a scanner flattens batteries, none adds a tenth to the others' drain" {
  var site = steady_board()
  for turn in 0..24 {
    before = diagnose(site).model.drain([:battery(5), :scanner(1)]).cautious
    add_run(edit site, turn % 5, 0, 0, 32)
    after = diagnose(site).model.drain([:battery(5), :scanner(1)]).cautious
    expect after <= 1.1 * before
  }
}

test "the one run that splits a very fast pair isn't taken for a wild one" {
  pair = List.filled(6, Run { ..run(9, 9, 0, 16), minutes: 150 })
  history = steady_board().runs + pair
  expect Diagnosis(history + [Run { ..run(9, 0, 0, 16), minutes: 150 }], areas).blamed()
    == [:battery(9)]
  expect Diagnosis(history + [run(9, 0, 0, 8)], areas).blamed() == [:scanner(9)]
}

test "a cold area whose fifty runs no longer count is still planned for as cold after one more" {
  forgotten = List.filled(50, run(0, 0, 1, 12)) + steady_board().runs
  latest = each(run(0, 0, 1, 12), Run { ..run(0, 0, 1, 20), minutes: 32 })
  drain = Diagnosis(forgotten + [latest], areas).model.drain([:battery(1), :scanner(1), :area(1)])
  expect 11.0 < drain.cautious < 14.0
}
