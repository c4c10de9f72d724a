// What a repair does to the diagnosis and the plan. On the hungry board, S-2 adds 50%.
import random
import ./comparisons
import ./fixtures {
  add_run, diagnose, has_a_swap, hungry_board, low_at, repaired, steady_board, stocked,
}
import ./parts { Part }
import ./starter
import ./trials
import ./units { Percent }
import ./verdicts { Verdict }
import ./warehouse { Warehouse }

fn battery_verdicts(site: Warehouse) -> List<Verdict> {
  diagnosis = diagnose(site)
  List.filled_by(site.batteries.size, id => diagnosis.verdict(:battery(id)))
}

fn adds_about_half(site: Warehouse, part: Part) -> Bool {
  diagnose(site).model.factor(part) is some(factor) and factor.middle().is_near(1.5, 0.03)
}

test "a repaired scanner is Untested, and is planned like one that has just been added" {
  expect low_at(hungry_board(), 0, 1) == "13:40" and low_at(hungry_board(), 0, 0) == "17:35"

  var site = repaired(hungry_board(), 1)
  site.add_scanner("S-4", 0)
  expect diagnose(site).verdict(:scanner(1)) == :untested and diagnose(site).blamed().is_empty()
  expect low_at(site, 0, 1) == "16:20" and low_at(site, 0, 3) == "16:20"
}

test "sound batteries don't answer for the old drain, and a Worn one stays Worn" {
  sound = repaired(hungry_board(), 1)
  expect battery_verdicts(sound) == List.filled(6, Verdict.sound) and low_at(sound, 0, 0) == "17:35"

  worn = hungry_board(minutes_of_b05: 320)
  expect diagnose(worn).blamed() == [:battery(4), :scanner(1)]
  expect diagnose(repaired(worn, 1)).blamed() == [:battery(4)]
  expect "13:25" <= low_at(repaired(worn, 1), 4, 0) <= "13:55"
}

test "nothing comes into doubt while the runs from before a repair stop counting" {
  var site = repaired(hungry_board(), 1)
  for turn in 0..12 {
    for battery in 0..6 {
      add_run(edit site, battery, (battery + turn) % 3, 40, 480)
      expect diagnose(site).blamed().is_empty()
      expect battery_verdicts(site) == List.filled(6, Verdict.sound)
      expect low_at(site, 0, 0) >= "17:20"
    }

    expect diagnose(site).verdict(:scanner(1)) == :sound
  }
}

test "if the repair didn't work it's Hungry again, and a second repair starts it afresh" {
  var site = repaired(hungry_board(), 1)
  for battery in 0..3 { add_run(edit site, battery, 1, 10, 480) }
  expect diagnose(site).blamed() == [:scanner(1)] and adds_about_half(site, :scanner(1))

  site.record_repair(1, 0)
  expect diagnose(site).verdict(:scanner(1)) == :untested and diagnose(site).blamed().is_empty()
  expect battery_verdicts(site) == List.filled(6, Verdict.sound)
}

test "repairing a sound scanner leaves the Hungry one as it was" {
  site = repaired(hungry_board(), 0)
  expect diagnose(site).verdict(:scanner(0)) == :untested
  expect diagnose(site).blamed() == [:scanner(1)] and adds_about_half(site, :scanner(1))
}

test "a scanner keeps its allowance for a fast run over a repair, until it has an ordinary run" {
  var before = steady_board()
  add_run(edit before, 0, 1, 0, each(400, 20))
  var site = repaired(before, 1)
  expect low_at(site, 3, 1) <= low_at(before, 3, 1) <= "12:15" and has_a_swap(site, 3, 1)
  expect diagnose(site).verdict(:scanner(1)) == :untested
  expect low_at(site, 0, 2) == low_at(before, 0, 2)

  site.record_repair(1, 0)
  expect low_at(site, 3, 1) <= "12:15"
  add_run(edit site, 3, 1, 40, 480)
  expect not has_a_swap(site, 2, 1)
}

// On the steady board, S-4 has three runs before its repair, and these after it. It keeps to B-07,
// or else to the cold room. Returns that other half too.
fn kept_together(is_area: Bool, back_before: Percent, backs_after: [Percent]) -> (Warehouse, Part) {
  var site = steady_board()
  site.add_battery("B-07", 100, 0)
  site.add_area("Cold room", is_cold: true)
  site.add_scanner("S-4", 0)
  for turn, back in List.filled(3, back_before) + backs_after {
    add_run(
      edit site,
      if is_area { turn % 6 } else { 6 },
      3,
      back,
      480,
      area: if is_area { 1 } else { 0 },
    )
    if turn == 2 { site.record_repair(3, 0) }
  }

  (site, if is_area { :area(1) } else { :battery(6) })
}

test "a fast pair keeps one verdict and one forecast over a repair, until they've been apart" {
  var site = steady_board()
  site.add_battery("B-07", 100, 0)
  site.add_scanner("S-4", 0)
  for _ in 0..4 { add_run(edit site, 6, 3, 10, 480) }
  for _ in 0..each(0, 1, 2) { site.record_repair(3, 0) }
  together = diagnose(site)
  expect together.verdict(:battery(6)) == :unsure and together.verdict(:scanner(3)) == :unsure
  expect low_at(site, 6, 0) == "13:25" and low_at(site, 0, 3) == "13:25"
  expect trials.questions(site, together).map(it => (it.suspects, it.trials.size))
    == [([:battery(6), :scanner(3)], 2)]

  add_run(edit site, 0, 3, 40, 480)
  apart = diagnose(site)
  expect apart.verdict(:scanner(3)) == :sound
  expect apart.verdict(:battery(6))
    == if site.scanners[3].repairs.is_empty() { :blamed } else { :unsure }
}

test "repairing a scanner that has never left its area leaves the area in doubt" {
  (site, area) = kept_together(true, 10, [])
  diagnosis = diagnose(site)
  expect diagnosis.verdict(:scanner(3)) == :untested and diagnosis.verdict(area) == :unsure
  expect diagnosis.questions() == [[area, :former(3, 0)]]
  expect trials.questions(site, diagnosis)[0].trials.map(it => it.suspect) == [area]
}

test "a pair that's fast after a repair is one question, and each is planned for as if at fault" {
  (site, other) = kept_together(each(false, true), each(10, 40), List.filled(each(3, 6), 10))
  diagnosis = diagnose(site)
  expect diagnosis.blamed().is_empty()
  expect diagnosis.questions() == [[other, Part.scanner(3)].sorted_by(it => it.rank())]
  for half in [other, Part.scanner(3)] {
    likely = diagnosis.model.drain([half]).likely
    expect likely.low < 8.0 and likely.high > 10.8
  }
}

test "a pair that's ordinary after a repair is cleared" {
  (site, other) = kept_together(each(false, true), 10, [40, 40])
  diagnosis = diagnose(site)
  expect diagnosis.verdict(:scanner(3)) == :sound and diagnosis.verdict(other) == :sound
  expect trials.questions(site, diagnosis).is_empty()
}

test "after a repair that didn't work, the suggested swap finds whichever half is at fault" {
  (together, other) = kept_together(each(false, true), 10, [10, 10, 10])
  var site = together
  culprit = each(other, Part.scanner(3))
  for trial in trials.questions(site, diagnose(site))[0].trials {
    (setup, back) = (trial.setup, if trial.setup.has(culprit) { 10 } else { 40 })
    add_run(edit site, setup.battery, setup.scanner, back, 480, area: setup.area)
  }

  expect diagnose(site).blamed() == [culprit]
}

test "a repaired scanner is no partner for the half that it has never been apart from" {
  (together, other) = kept_together(each(false, true), 10, [])
  var site = together
  for id in 0..3 { site.set_duty(id, :spare) }
  expect trials.questions(site, diagnose(site))
      .map(it => it.trials.count(trial => trial.suspect == other))
    == [0]
}

test "a repair takes the swap that only tests the scanner off the plan, unless it's half of a pair" {
  is_area = each(false, true)
  (together, other) = kept_together(is_area, 10, [10, 10, 10])
  var site = together
  site.set_trials(trials.questions(site, diagnose(site))[0].trials.map(it => it.setup))
  expect trials.wanted(site, diagnose(site)).size == 2
  site.record_repair(3, 0)
  expect trials.wanted(site, diagnose(site)).map(it => it.has(other))
    == if is_area { [true] } else { [true, false] }
}

test "a pair's earlier runs are compared without the scanner too" {
  (site, battery) = kept_together(false, 10, [40, 40])
  expect comparisons.without(diagnose(site), battery).all(it => it.otherwise.is_near(7.5, 0.2))
}

test "a battery that has only been in a scanner isn't Worn because a second repair has worked" {
  var site = starter.numbered(6, 3, 3, 0)
  for _ in 0..2 {
    for id in 0..3 {
      add_run(edit site, id, id, if id == 1 { 10 } else { 40 }, 480)
    }
  }

  site.record_repair(1, 0)
  for _ in 0..2 { add_run(edit site, 1, 1, 10, 480) }
  site.record_repair(1, 0)
  add_run(edit site, 3, 1, 40, 480)
  expect diagnose(site).verdict(:battery(1)) == :unsure
  expect_a_swap_to_settle(site, :battery(1))
}

test "nor is an area that only that scanner has worked in Draining" {
  var site = steady_board()
  site.add_area("Dock")
  site.add_scanner("S-4", 1)
  for battery in 0..6 {
    add_run(edit site, battery, 3, 10, 480, area: 1)
    if battery % 3 == 2 { site.record_repair(3, 0) }
  }

  add_run(edit site, 0, 3, 40, 480)
  expect diagnose(site).verdict(:area(1)) == :unsure
  expect_a_swap_to_settle(site, :area(1))
}

// The one swap that's suggested is for this suspect, and its run settles the question either way.
fn expect_a_swap_to_settle(site: Warehouse, suspect: Part) {
  [trial] = trials.questions(site, diagnose(site)).flat_map(it => it.trials) else panic("one swap")
  likely = diagnose(site).model.drain(trial.setup.parts()).likely
  expect trial.suspect == suspect and likely.low < 8.0 and likely.high > 10.8
  for (back, verdict) in [(10, Verdict.blamed), (40, Verdict.sound)] {
    var tried = copy site
    add_run(edit tried, trial.setup.battery, trial.setup.scanner, back, 480, area: trial.setup.area)
    expect diagnose(tried).verdict(suspect) == verdict
  }
}

// An uneven history, short or long, with repairs all through it. Scanner 0 may keep to battery 0,
// or to the freezer, and any part may be at fault.
fn often_repaired(seed: u32) -> Warehouse {
  var rng = random.new(seed), site = stocked(4, 3)
  (keeps_a_battery, keeps_an_area) = (rng.below(2) == 0, rng.below(3) == 0)
  var faults = site.parts().filter(_ => rng.below(4) == 0)
  for turn in 0..rng.below([40, 40, 200][rng.below(3)]) {
    // In a long one, scanner 0 is idle for a time.
    scanner = if 40 <= turn < 140 { 1 + rng.below(2) } else { rng.below(3) }
    (other, any_area) = (1 + rng.below(3), rng.below(2))
    battery = if keeps_a_battery {
      if scanner == 0 { 0 } else { other }
    } else {
      rng.below(4)
    }

    area = if keeps_an_area {
      if scanner == 0 { 1 } else { 0 }
    } else {
      any_area
    }

    used = [Part.battery(battery), :scanner(scanner), :area(area)].count(it => faults.has(it))
    minutes = if rng.below(15) == 0 { rng.below(60) } else { 300 }
    add_run(edit site, battery, scanner, 65 - 18 * used - rng.below(8), minutes, area: area)
    if rng.below(8) == 0 {
      site.record_repair(scanner, 0)
      if rng.below(2) == 0 { faults.retain(it => it != :scanner(scanner)) }
    }
  }

  site
}

test "on any history, a repair makes that scanner like a new one, and changes nothing else" (
  seed: u32,
) {
  var site = often_repaired(seed)
  site.add_scanner("New", 0)
  mended = Int(seed % 3)
  (before, after) = (diagnose(site), diagnose(repaired(site, mended)))

  // Half of a pair stays as it was.
  is_paired = before.twins(:scanner(mended)).any(twin => twin is :battery(_))
  stand_in = if is_paired { mended } else { 3 }
  for part in site.parts() {
    like = if part == :scanner(mended) { Part.scanner(stand_in) } else { part }
    expect after.verdict(part) == before.verdict(like)
    expect after.model.factor(part) == before.model.factor(like)
  }

  for battery in 0..4 {
    for scanner in 0..3 {
      for area in 0..2 {
        like = if scanner == mended { stand_in } else { scanner }
        expect after.model.drain([:battery(battery), :scanner(scanner), :area(area)])
          == before.model.drain([:battery(battery), :scanner(like), :area(area)])
      }
    }
  }

  for part in site.parts() {
    expect after.precautions.get(part)?.times == before.precautions.get(part)?.times
  }
}

test "whatever is repaired, nothing is blamed that has never been apart from another" (seed: u32) {
  site = often_repaired(seed)
  diagnosis = diagnose(site)
  for a in site.parts() {
    for b in site.parts() {
      if a == b or site.runs.any(run => run.setup.has(a) != run.setup.has(b)) { continue }
      (first, second) = (diagnosis.verdict(a), diagnosis.verdict(b))
      expect first != :blamed
      is_with_an_area = a is :area(_) or b is :area(_)
      expect first == second or (is_with_an_area and (first == :untested or second == :untested))
    }
  }
}

test "if only a scanner is at fault, no battery or area is blamed, however many repairs it takes" (
  seed: u32,
) {
  var rng = random.new(seed), site = steady_board()
  site.add_area("Dock")
  site.add_scanner("S-4", 0)
  for number in 7..=9 { site.add_battery("B-0{number}", 100, 0) }

  // S-4 may start out sound. While it's hungry, it keeps to a few batteries, and maybe to the dock.
  if rng.below(2) == 0 {
    add_run(edit site, 0, 3, 40, 480)
    site.record_repair(3, 0)
  }

  (batteries, area, back) = (1 + rng.below(3), rng.below(2), rng.below(22))
  for _ in 0..1 + rng.below(5) {
    for _ in 0..1 + rng.below(4) {
      add_run(edit site, 6 + rng.below(batteries), 3, back + rng.below(4), 480, area: area)
    }

    site.record_repair(3, 0)
    expect diagnose(site).blamed().is_empty()
  }

  for battery in 0..3 {
    add_run(edit site, battery, 3, 40, 480)
    expect diagnose(site).blamed().is_empty()
  }
}

test "on any history, every setup has a drain, and every question and page can be worked out" (
  seed: u32,
) {
  site = often_repaired(seed)
  diagnosis = diagnose(site)
  asked = trials.questions(site, diagnosis)
  for parts in asked.flat_map(it => it.trials).map(it => it.setup.parts())
      + site.runs.map(it => it.setup.parts()) {
    drain = diagnosis.planned_drain(parts)
    expect 0.0 < drain.likely.low <= drain.likely.high < drain.cautious < F64.infinity()
  }

  for part in site.parts() {
    compared = comparisons.without(diagnosis, part)
    expect compared.all(it => 0.0 < it.otherwise < F64.infinity())
    expect diagnosis.verdict(part) != :blamed or compared.size >= 2
  }
}
