import ./fixtures { in_scanner, stocked }
import ./warehouse { Refusal }

test "a swap takes one battery back as it hands out the other" {
  var site = stocked(2, 1)
  site.move(0, in_scanner(0), Reading { charge: 100, at: 0 })
  swap = Handover { battery: 1, to: in_scanner(0), reading: Reading { charge: 98, at: 200 } }
  expect swap.applied_to(site) fails Refusal.scanner_taken

  outgoing = Reading { charge: 15, at: 200, minutes_used: 200 }
  after = Handover { ..swap, outgoing }.applied_to(site)
  expect after.batteries.map(it => (it.place, it.charge)) == [(:waiting, 15), (in_scanner(0), 98)]
  expect after.runs.map(run => (run.setup.battery, run.charge_used())) == [(0, 85)]
}

test "a battery that's passed from one scanner to another ends a run in each" {
  var site = stocked(2, 2)
  for id in 0..2 {
    site.move(id, in_scanner(id, area: id), Reading { charge: 90, at: 0 })
  }

  swap = Handover {
    battery: 0,
    to: in_scanner(1),
    reading: Reading { charge: 70, at: 200, minutes_used: 200 },
    outgoing: Reading { charge: 0, at: 200, minutes_used: 150 },
  }

  after = swap.applied_to(site)
  expect after.batteries.map(it => (it.place, it.charge)) == [(in_scanner(1), 70), (:waiting, 0)]
  expect after.runs.map(run => (run.setup.scanner, run.setup.area, run.charge_used(), run.minutes))
    == [(1, 1, 90, 150), (0, 0, 20, 200)]

  // The second move is refused here, after the first has been made.
  misread = Handover { ..swap, reading: Reading { charge: 91, at: 200 } }
  expect misread.applied_to(site) fails Refusal.charge_rose
}
