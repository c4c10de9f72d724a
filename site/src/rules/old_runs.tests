// What becomes of runs from long ago, which a battery leaves behind when it goes out of use.
import random
import ./diagnosis { Diagnosis }
import ./fixtures { add_run, low_at, steady_board }
import ./parts { BatteryId, Part, Place }
import ./units { Percent }
import ./warehouse { Reading, Warehouse }

fn diagnose(site: Warehouse) -> Diagnosis { Diagnosis(site.runs, site.areas) }

// In each round, six batteries have a run each and move on to the next scanner. There's a charge to
// come back with for each scanner that's in use.
fn add_rounds(edit site: Warehouse, count: Int, backs: [Percent?], first: BatteryId = 0) {
  scanners = List.filled_by(backs.size, id => id).filter(id => backs[id] is not none)
  for round in 0..count {
    for at in 0..6 {
      scanner = scanners[(at + round) % scanners.size]
      add_run(edit site, first + at, scanner, backs[scanner] else panic("it's in use"), 480)
    }
  }
}

// The steady board, after B-07 to B-12 have taken over for 12 ordinary rounds.
fn replaced(old_place: Place) -> Warehouse {
  var site = steady_board()
  for id in 0..6 {
    site.move(id, old_place, Reading { charge: 100, at: 0 })
    site.add_battery("B-{(id + 7).zero_pad(2)}", 100, 0)
  }

  add_rounds(edit site, 12, [40, 40, 40], first: 6)
  site
}

test "a scanner that goes hungry is found, though the batteries have been replaced" {
  var site = replaced(each(:retired, :suspect, :ready))
  add_rounds(edit site, 24, [40, 22, 40], first: 6)
  diagnosis = diagnose(site)
  expect diagnosis.blamed() == [:scanner(1)] and diagnosis.runs_of(:scanner(1)).size == 24
  expect diagnosis.model.factor(:scanner(1)) is some(factor) and factor.middle().is_near(1.3, 0.02)
  expect "14:40" <= low_at(site, 6, 1) <= "15:10" and "17:20" <= low_at(site, 6, 0) <= "17:50"
  for id in 0..12 { expect diagnosis.verdict(:battery(id)) == :sound }
}

test "heavier work doesn't make the new batteries Worn, and the old ones are planned for it too" {
  var site = replaced(each(:retired, :suspect, :ready))
  for _ in 0..8 {
    add_rounds(edit site, 3, [16, 16, 16], first: 6)
    expect diagnose(site).blamed().is_empty()
  }

  for battery in [6, 0] { expect "14:00" <= low_at(site, battery, 0) <= "14:30" }
}
