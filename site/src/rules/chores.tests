import ./diagnosis { Diagnosis }
import ./fixtures { in_scanner, run, stocked }
import ./parts { Run }
import ./rota { Now }
import ./units { hour }
import ./warehouse { Reading }

// Each chore's kind, hour and battery, where a full battery lasts about eleven hours.
fn chores_at(site: Warehouse, hours: Int) -> List<(Kind, Int, BatteryId)> {
  var history = List<Run>()
  for id, _ in site.batteries { history.extend(List.filled(12, run(id, 0, 0, 8))) }
  schedule = planner.schedule(site, Diagnosis(history, site.areas), Now { minute: hours * hour })
  upcoming(site, schedule, hours * hour).map(it => (it.kind, it.at / hour, it.battery))
}

test "an empty scanner gets a battery when its shift starts" {
  expect chores_at(stocked(2, 1), 5) == [(:hand_out, 6, 0)]
  expect chores_at(stocked(2, 1), 9) == [(:hand_out, 9, 0)]
}

test "a loan ends in a swap if another shift follows, even if it's overdue" {
  var site = stocked(2, 1)
  site.move(0, in_scanner(0, until: 14 * hour), Reading { charge: 100, at: 6 * hour })
  expect chores_at(site, 7) == [(:swap, 14, 1)]
  expect chores_at(site, 15) == [(:swap, 15, 1)]

  site.settings.rota.per_day = 1
  expect chores_at(site, 7) == [(:take_back, 14, 0)]
}

test "a battery that will run low is swapped, or called back if there's no spare" {
  var site = stocked(2, 1)
  site.move(0, in_scanner(0, until: 14 * hour), Reading { charge: 40, at: 6 * hour })
  expect chores_at(site, 7) == [(:swap, 9, 1)]

  site.move(1, :suspect, Reading { charge: 100, at: 0 })
  expect chores_at(site, 7) == [(:take_back, 9, 0)]
}

test "a full battery leaves its slot before the next goes in" {
  var site = stocked(2, 0, slots: 1)
  site.move(1, :charging, Reading { charge: 0, at: 6 * hour })
  site.move(0, :waiting, Reading { charge: 10, at: 6 * hour })
  expect chores_at(site, 7) == [(:unplug, 9, 1), (:plug_in, 9, 0)]
  expect chores_at(site, 11) == [(:unplug, 11, 1), (:plug_in, 11, 0)]
}

test "a battery that fills at night comes off in the morning" {
  var site = stocked(1, 0)
  site.move(0, :charging, Reading { charge: 0, at: 22 * hour })
  expect chores_at(site, 22) == [(:unplug, 30, 0)]
}

test "in a tight fleet, a battery carries on in its scanner until another has been recharged" {
  var site = stocked(3, 2)
  for id in 0..2 {
    site.move(id, in_scanner(id, until: 14 * hour), Reading { charge: 100, at: 6 * hour })
  }

  // Scanner 1 is untested, so it counts as the harder job and gets the full battery.
  expect chores_at(site, 7) == [(:swap, 14, 2), (:carry_on, 14, 0)]
}
