// On the steady board, a full battery runs low at 17:35.
import ./diagnosis { Diagnosis }
import ./evidence { Clue }
import ./fixtures {
  add_any_run, add_run, diagnose, has_a_swap, low_at, morning_loan, seasoned, steady_board,
}
import ./parts { BatteryId, Part, Run, ScannerId }
import ./warehouse { Warehouse }

fn is_anything_blamed(site: Warehouse) -> Bool { not diagnose(site).blamed().is_empty() }

test "after one death, the battery and the scanner each get a swap, until that run is deleted" {
  var site = steady_board()
  add_run(edit site, 0, 0, 0, 400)
  (battery, scanner) = each((0, 1), (1, 0), (0, 0))
  expect "11:00" <= low_at(site, battery, scanner) <= "12:15"
  expect has_a_swap(site, battery, scanner)
  expect low_at(site, 1, 1) >= "16:30" and not is_anything_blamed(site)

  site.delete_run(copy site.runs[72])
  expect low_at(site, battery, scanner) == "17:35"
}

test "each is cleared by an ordinary run of its own, and not by one that's too short to count" {
  var site = steady_board()
  add_run(edit site, 0, 0, 0, 400)
  add_run(edit site, 1, 0, 40, 480)
  expect not has_a_swap(site, 2, 0) and low_at(site, 0, 1) <= "12:15"
  add_run(edit site, 0, 1, 99, 10)
  expect low_at(site, 0, 1) <= "12:15"
  add_run(edit site, 0, 1, 40, 480)
  expect not has_a_swap(site, 0, 1)
}

test "a battery or a scanner that keeps dying gets its swap in time, every time" {
  var worn = steady_board(), hungry = steady_board()
  for turn in 0..12 {
    add_run(edit worn, 0, turn % 3, 0, 400)
    expect low_at(worn, 0, (turn + 1) % 3) <= "12:40"
    add_run(edit hungry, turn % 6, 0, 0, 400)
    expect low_at(hungry, (turn + 1) % 6, 0) <= "12:40"
  }
}

test "a battery that's flat in minutes is planned so, and its scanner at three times the drain" {
  var site = steady_board()
  add_run(edit site, 0, 0, 0, each(32, 20))
  expect low_at(site, 0, 1) <= "06:40"
  expect "08:30" <= low_at(site, 1, 0) <= "10:00"
  expect low_at(site, 1, 1) >= "16:30" and not is_anything_blamed(site)
}

test "a run that drained a third more than was expected is fast" {
  var site = steady_board()
  add_run(edit site, 0, 0, 20, 480)
  expect "14:00" <= low_at(site, 0, 1) <= "15:15"
}

test "one that drained a little more isn't, and nor is a steep one of two minutes" {
  var site = steady_board()
  (back, minutes) = each((32, 480), (55, 2))
  add_run(edit site, 0, 0, back, minutes)
  expect low_at(site, 0, 1) >= "16:30" and low_at(site, 1, 0) >= "16:30"
}

test "a pair that goes flat in minutes has one verdict, and each half gets three times the drain" {
  var site = steady_board()
  site.add_battery("B-07", 100, 0)
  site.add_scanner("S-4", 0)
  for _ in 0..12 { add_run(edit site, 6, 3, 40, 480) }
  add_run(edit site, 6, 3, 0, 20)

  diagnosis = diagnose(site)
  expect diagnosis.verdict(:battery(6)) == diagnosis.verdict(:scanner(3))
  expect not is_anything_blamed(site)
  expect "08:30" <= low_at(site, 6, 1) <= "10:00" and "08:30" <= low_at(site, 1, 3) <= "10:00"
}

fn minutes_planned(site: Warehouse, battery: BatteryId, scanner: ScannerId) -> Int {
  morning_loan(site, battery, scanner).legs[0].runs_low - 6 * 60
}

type DeathMinutes = Int where 5 <= it <= 480

test "on any fleet, whichever part caused a death, it's swapped before it would cause another" (
  seed: u32,
  first: u8,
  second: u8,
  minutes: DeathMinutes,
) {
  var site = seasoned(seed)
  (batteries, scanners) = (site.batteries.size, site.scanners.size)
  (battery, scanner) = (Int(first) % batteries, Int(second) % scanners)

  // What's expected of a part with just a run or two leans on this one too, so the plan can come up
  // a few minutes short. The slow model below covers those.
  before = diagnose(site)
  if [Part.battery(battery), Part.scanner(scanner)].any(it => 1 <= before.runs_of(it).size <= 2) {
    return
  }

  add_run(edit site, battery, scanner, 0, minutes)

  // A scanner, or half of a pair, is only allowed three times the usual 7.5% an hour.
  capped = max(minutes, 800 / 3)
  is_pair = diagnose(site).twins(:battery(battery)).has(:scanner(scanner))
    or site.runs.all(it => (it.setup.battery == battery) == (it.setup.scanner == scanner))
  for other in 0..scanners {
    expect minutes_planned(site, battery, other) <= if is_pair { capped } else { minutes }
  }

  for other in 0..batteries { expect minutes_planned(site, other, scanner) <= capped }
}

// The rest is a slow model of the rule, from the ticket's words and README.md's.
fn is_steep(run: Run) -> Bool {
  5 <= run.minutes <= 29 and run.charge_out - run.charge_back >= 20
}

fn can_tell(run: Run) -> Bool {
  is_steep(run) or (run.minutes >= 30 and run.charge_used() >= 5)
}

fn plain_allowance(site: Warehouse, diagnosis: Diagnosis, part: Part) -> F64 {
  var times = 1.0
  for run in site.runs {
    if not run.setup.has(part) or not can_tell(run) { continue }
    (battery, scanner) = (Part.battery(run.setup.battery), Part.scanner(run.setup.scanner))
    known: List<Part> = match (
      diagnosis.runs_of(battery) == [run],
      diagnosis.runs_of(scanner) == [run],
    ) {
      (true, false) => [scanner]
      (false, true) => [battery]
      else => [battery, scanner]
    }

    // An old run is judged by the drains of its own time.
    clue = diagnosis.model.clues.first_where(it => it.run == run) else Clue { run }
    expected = diagnosis.model.expected(clue, known + [Part.area(run.setup.area)])
    times = F64(run.charge_used()) / (F64(run.minutes) / 60.0) / expected
    runs = if diagnosis.runs_of(battery).is_empty() {
      site.runs.filter(can_tell)
    } else {
      diagnosis.model.clues.map(it => it.run) + site.runs.filter(is_steep)
    }

    is_pair = runs.all(it => it.setup.has(battery) == it.setup.has(scanner))
    if times < 1.2 { times = 1.0 }
    if times > 3.0 and (part is :scanner(_) or is_pair) { times = 3.0 }
  }

  times
}

test "after any runs, every setup is planned at the larger of its two allowances" (
  seeds: List<u32>,
) {
  set_time_limit(120s)
  var site = seasoned(seeds.first() else 0)
  for seed in seeds[..min(seeds.size, 12)] { _ = add_any_run(edit site, seed) }
  diagnosis = diagnose(site)
  of_scanners =
    List.filled_by(site.scanners.size, id => plain_allowance(site, diagnosis, :scanner(id)))
  for battery, _ in site.batteries {
    of_battery = plain_allowance(site, diagnosis, :battery(battery))
    for scanner, of_scanner in of_scanners {
      learned = diagnosis.model.drain([:battery(battery), :scanner(scanner), :area(0)]).cautious
      exact = min(6000.0, 90.0 * 60.0 / (learned * max(of_battery, of_scanner)))
      expect exact - 5.001 < F64(minutes_planned(site, battery, scanner)) <= exact + 0.001
    }
  }
}

test "a death isn't put down to a new battery or scanner alone, just because it's that one's first run" {
  var new_battery = steady_board(), new_scanner = steady_board()
  new_battery.add_battery("B-07", 100, 0)
  add_run(edit new_battery, 6, 0, 0, 400)
  expect low_at(new_battery, 1, 0) <= "12:15" and low_at(new_battery, 6, 1) <= "12:15"

  new_scanner.add_scanner("S-4", 0)
  add_run(edit new_scanner, 0, 3, 0, 400)
  expect low_at(new_scanner, 0, 1) <= "12:15" and low_at(new_scanner, 1, 3) <= "12:15"
}

test "a new battery isn't half of a pair with a scanner whose runs no longer count" {
  var site = steady_board()
  site.add_battery("B-07", 100, 0)
  for _ in 0..12 {
    for battery in 0..6 { add_run(edit site, battery, 1 + battery % 2, 40, 480) }
  }

  add_run(edit site, 6, 0, 0, 20)
  expect low_at(site, 6, 1) <= "06:40"
}
