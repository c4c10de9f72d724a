import ./fixtures { add_run, in_scanner, stocked }

const full = Reading { charge: 100, at: 0 }

test "the chargers take as many batteries as they have slots" {
  var site = stocked(3, 0, slots: 2)
  site.move(0, :charging, full)
  site.move(1, :charging, full)
  expect site.move(2, :charging, full) fails Refusal.chargers_full
  expect site.set_slots(1) fails Refusal.slots_in_use

  site.move(0, :ready, full)
  site.move(2, :charging, full)
  expect site.batteries.map(battery => battery.place) == [:ready, :charging, :charging]
}

test "a scanner holds one battery" {
  var site = stocked(2, 1)
  site.move(1, in_scanner(0), full)
  expect site.move(0, in_scanner(0), full) fails Refusal.scanner_taken
  expect site.move(0, in_scanner(1), full) fails Refusal.unknown_part
  expect site.battery_in(0) == 1
}

test "leaving a scanner records the run" {
  var site = stocked(3, 1)
  site.move(2, in_scanner(0, area: 1), Reading { charge: 95, at: 10 })
  expect site.runs.is_empty()
  expect site.move(2, :waiting, Reading { charge: 96, at: 500 }) fails Refusal.charge_rose

  site.move(2, :waiting, Reading { charge: 30, at: 500, minutes_used: 450 })
  setup = Setup { battery: 2, scanner: 0, area: 1 }
  expect site.runs == [Run { setup, charge_out: 95, charge_back: 30, minutes: 450, ended: 500 }]
}

test "names are trimmed, and can't be blank or repeated" {
  var site = stocked(1, 1)
  expect site.add_battery(" b0 ", 100, 0) fails Refusal.name_taken
  expect site.add_scanner("  ", 0) fails Refusal.name_blank
  site.add_battery(" Spare ", 40, 7)
  expect site.batteries[1] == Battery { name: "Spare", place: :waiting, charge: 40, since: 7 }
}

test "saved text that breaks a rule isn't read" {
  var site = stocked(2, 2, slots: 1)
  site.move(0, :charging, full)
  saved = json.encode(site)
  expect json.try_decode<Warehouse>(saved) == site
  expect json.try_decode<Warehouse>(saved.replace(`"ready"`, `"charging"`)) is none
  expect json.try_decode<Warehouse>(saved.replace(`"area":0`, `"area":9`)) is none

  for id in 0..2 { site.move(id, in_scanner(id), full) }
  lent = json.encode(site)
  expect json.try_decode<Warehouse>(lent) == site
  expect json.try_decode<Warehouse>(lent.replace(`"scanner":1`, `"scanner":0`)) is none
}

test "a part can keep its own name, but can't take that of another of its kind" {
  var site = stocked(2, 1)
  site.rename(:battery(0), "b0")
  site.rename(:scanner(0), "B1")
  expect site.rename(:battery(0), "B1") fails Refusal.name_taken
  expect site.parts().map(part => site.name_of(part)) == ["b0", "B1", "B1", "Dry", "Freezer"]
}

test "a scanner can't be retired with a battery in it" {
  var site = stocked(1, 1)
  site.move(0, in_scanner(0), full)
  expect site.set_duty(0, :retired) fails Refusal.scanner_is_out
  site.set_duty(0, :spare)
}

test "a repair marks the runs that its scanner has had since the last, whatever the clock says" {
  var site = stocked(1, 2)
  for at in [500, 500, 0] {
    for scanner in 0..2 { add_run(edit site, 0, scanner, 40, 480) }
    site.record_repair(1, at)
  }

  add_run(edit site, 0, 1, 40, 480)
  expect site.runs.map(run => run.before_repair) == [none, 0, none, 1, none, 2, none]
  expect site.scanners.map(scanner => scanner.repairs) == [[], [500, 500, 0]]
  expect json.try_decode<Warehouse>(json.encode(site)) == site
}

test "a scanner can't be repaired with a battery in it" {
  var site = stocked(1, 2)
  site.move(0, in_scanner(0), full)
  expect site.record_repair(0, 0) fails Refusal.repair_with_battery
  site.record_repair(1, 0)
}

test "text that was saved before there were repairs is read as it was" {
  saved = `{"batteries":[{"name":"B0","place":"ready","charge":100,"since":0}],`
    + `"scanners":[{"name":"S0","area":0,"duty":"working"}],`
    + `"areas":[{"name":"Dry","is_cold":false},{"name":"Freezer","is_cold":true}],`
    + `"runs":[{"setup":{"battery":0,"scanner":0,"area":0},`
    + `"charge_out":100,"charge_back":40,"minutes":480,"ended":0}],"trials":[],"slots":2,`
    + `"settings":{"rota":{"first_start":360,"hours":8,"per_day":2},`
    + `"charge_minutes":180,"reserve":10}}`

  var site = stocked(1, 1)
  add_run(edit site, 0, 0, 40, 480)
  expect json.try_decode<Warehouse>(saved) == site
}

test "the oldest run makes way once the history is full" {
  var site = stocked(1, 1)
  for at in 0..=max_runs {
    site.move(0, in_scanner(0), full)
    site.move(0, :waiting, Reading { charge: 50, at })
  }

  expect site.runs.size == max_runs and site.runs[0].ended == 1
  expect json.encode(site).size < 1_000_000
}
