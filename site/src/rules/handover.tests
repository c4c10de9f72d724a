import ./fixtures { in_scanner, stocked }
import ./warehouse { Refusal }

test "a swap takes one battery back as it hands out the other" {
  var site = stocked(2, 1)
  site.move(0, in_scanner(0), Reading { charge: 100, at: 0 })
  swap = Handover { battery: 1, to: in_scanner(0), reading: Reading { charge: 98, at: 200 } }
  expect swap.applied_to(site) fails Refusal.scanner_taken

  outgoing = Reading { charge: 15, at: 200, minutes_used: 200 }
  after = Handover { ..swap, outgoing }.applied_to(site)
  expect after.batteries.map(it => (it.place, it.charge)) == [(:waiting, 15), (in_scanner(0), 98)]
  expect after.runs.map(run => (run.setup.battery, run.charge_used())) == [(0, 85)]
}
