import ./fixtures { diagnose, in_scanner, run, scrambled, stocked }
import ./parts { Run }
import ./planner
import ./rota { Now }
import ./units { hour }
import ./warehouse { Reading }

// Batteries 0 to 2 have rotated through scanners 0 and 1, in the dry area.
fn with_ordinary_runs(more: [Run]) -> List<Run> {
  var runs = List<Run>()
  for battery in 0..3 {
    for scanner in 0..2 { runs.extend(List.filled(2, run(battery, scanner, 0, 8))) }
  }

  runs + more
}

const locked_pair = with_ordinary_runs(List.filled(3, run(3, 2, 0, 12)))

fn setups(site: Warehouse, history: [Run]) -> List<Setup> {
  questions(site, Diagnosis(history, site.areas)).flat_map(it => it.trials).map(it => it.setup)
}

test "a pair is split up, and each goes with a sound partner" {
  expect setups(stocked(4, 3), locked_pair)
    == [Setup { battery: 3, scanner: 0, area: 0 }, Setup { battery: 0, scanner: 2, area: 0 }]
}

test "the suggested swap settles the question, whichever is at fault" {
  site = stocked(4, 3)
  culprit = each(Part.battery(3), Part.scanner(2))
  results = setups(site, locked_pair).map(it => {
    run(it.battery, it.scanner, it.area, if it.has(culprit) { 12 } else { 8 })
  })

  diagnosis = Diagnosis(locked_pair + results, site.areas)
  expect diagnosis.blamed() == [culprit] and diagnosis.questions().is_empty()
}

test "a scanner that has never left the freezer trades areas with another" {
  var site = stocked(3, 2)
  site.add_scanner("Cold one", 1)
  history = with_ordinary_runs([run(0, 2, 1, 12), run(1, 2, 1, 12), run(2, 2, 1, 12)])
  expect setups(site, history)
    == [Setup { battery: 0, scanner: 2, area: 0 }, Setup { battery: 1, scanner: 0, area: 1 }]
}

test "a battery that's set aside is no partner" {
  var site = stocked(4, 3)
  for id in 0..3 { site.move(id, :suspect, Reading { charge: 100, at: 0 }) }
  expect setups(site, locked_pair) == [Setup { battery: 3, scanner: 0, area: 0 }]
}

test "a trial that's asked for is planned once, and is over when it has had its run" {
  var site = stocked(6, 3)
  trial = Setup { battery: 3, scanner: 1, area: 0 }
  site.set_trials([trial])
  expect setups(site, locked_pair)[0] == trial

  plan = planner.schedule(site, Diagnosis(locked_pair, site.areas), Now { minute: 6 * hour }).plan
  expect plan.relays[0].job.setup(plan.relays[0].legs[0].battery) == trial
  expect plan.relays[0].job.from == 6 * hour

  site.move(3, in_scanner(1), Reading { charge: 100, at: 0 })
  expect site.trials == [trial]
  site.move(3, :waiting, Reading { charge: 40, at: 300, minutes_used: 300 })
  expect site.trials.is_empty()
}

test "a trial's battery doesn't get the charger that a picker's spare needs" {
  var site = stocked(4, 3, slots: 1)
  site.move(0, in_scanner(0, until: 14 * hour), Reading { charge: 20, at: 6 * hour })
  site.move(1, :waiting, Reading { charge: 10, at: 0 })
  site.move(2, :suspect, Reading { charge: 0, at: 0 })
  site.move(3, :waiting, Reading { charge: 0, at: 0 })
  diagnosis = Diagnosis(locked_pair, site.areas)
  site.set_trials([Setup { battery: 3, scanner: 1, area: 0 }])

  schedule = planner.schedule(site, diagnosis, Now { minute: 6 * hour })
  expect schedule.plan.relay_for(0)?.reach() == 14 * hour
  expect schedule.chargers.bookings()[0].battery == 1

  // Once that picker is back, the trial's battery goes first.
  site.move(0, :suspect, Reading { charge: 20, at: 6 * hour })
  later = planner.schedule(site, diagnosis, Now { minute: 6 * hour })
  expect later.chargers.bookings()[0].battery == 3
}

test "no battery is held back for a trial whose scanner is retired" {
  var site = stocked(4, 3)
  site.set_trials([Setup { battery: 0, scanner: 2, area: 0 }])
  site.set_duty(2, :retired)
  site.move(1, :ready, Reading { charge: 50, at: 0 })
  site.move(2, :ready, Reading { charge: 50, at: 0 })

  plan = planner.schedule(site, Diagnosis(locked_pair, site.areas), Now { minute: 6 * hour }).plan
  expect plan.relays[0].legs.map(leg => leg.battery) == [0]
}

test "a trial with any part that's retired has no effect on the plan or on what's suggested" (
  seed: u32,
) {
  (start, now) = scrambled(seed)
  var site = start
  diagnosis = diagnose(site)
  asked_for = questions(site, diagnosis).flat_map(it => it.trials).map(it => it.setup)
  if seed % 2 == 0 {
    site.set_duty(0, :retired) catch :scanner_is_out { return }
  }

  if seed % 3 == 0 {
    site.move(0, :retired, Reading { charge: 0, at: now.minute })
  }

  var tidied = copy site
  site.set_trials(asked_for)
  tidied.set_trials(asked_for.filter(it => not it.parts().any(part => site.is_retired(part))))
  expect questions(site, diagnosis) == questions(tidied, diagnosis)
  expect planner.schedule(site, diagnosis, now) == planner.schedule(tidied, diagnosis, now)
}

test "a battery or a scanner whose latest run was fast is a partner only if there's no other" {
  site = stocked(4, 3)
  history = locked_pair + [Run { ..run(0, 0, 0, 20), minutes: 20 }]
  expect setups(site, history)
    == [Setup { battery: 3, scanner: 1, area: 0 }, Setup { battery: 1, scanner: 2, area: 0 }]
}
