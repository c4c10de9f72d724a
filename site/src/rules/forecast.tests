import ./fixtures { in_scanner, run, stocked }
import ./warehouse { Reading }

test "a runtime stops at the reserve" {
  expect runtime(100, 12.0, 10) == 450
  expect runtime(5, 12.0, 10) == 0
}

test "a charge is estimated from where the battery has been since it was read" {
  var site = stocked(3, 1)
  site.move(0, in_scanner(0), Reading { charge: 90, at: 60 })
  site.move(1, :charging, Reading { charge: 20, at: 60 })
  site.move(2, :waiting, Reading { charge: 20, at: 60 })
  diagnosis = Diagnosis(List.filled(12, run(0, 0, 0, 10)), site.areas)
  expect [0, 1, 2].map(id => charge_now(site, diagnosis, id, 150)) == [75, 70, 20]
  expect [0, 1, 2].map(id => charge_now(site, diagnosis, id, 5000)) == [0, 100, 20]

  // The device's clock may be set back.
  expect [0, 1, 2].map(id => charge_now(site, diagnosis, id, 0)) == [90, 20, 20]
}

test "a swap is planned for a round time, somewhat before the likeliest one" {
  diagnosis = Diagnosis(List.filled(12, run(0, 0, 0, 10)), stocked(1, 1).areas)
  at = runs_low(diagnosis, Setup { battery: 0, scanner: 0, area: 0 }, 100, 3, 10)
  expect at % 5 == 0 and 480 < at <= 3 + 540 - 20
}
