const job = Job { scanner: 0, area: 0, from: 100, until: 500 }

fn lasting_until(times: [Minute], first_battery: BatteryId = 0) -> Relay {
  var relay = Relay(job)
  for i, runs_low in times {
    relay.extend(Offer { battery: first_battery + i, charge: 100, runs_low })
  }

  relay
}

test "each battery takes over when the last runs low, and stops at the end of the job" {
  legs = lasting_until([90, 300, 900]).legs
  expect legs.map(leg => (leg.from, leg.until)) == [(100, 100), (100, 300), (300, 500)]
}

test "a relay that stops short is a gap, and not an assignment" {
  var plan = Plan()
  plan.add(lasting_until([499]))
  plan.add(lasting_until([500], first_battery: 1))
  plan.add(lasting_until([]))
  expect plan.assignments().map(relay => relay.reach()) == [500]
  expect plan.gaps().map(relay => relay.reach()) == [499, 100]
}

test "a battery's next stay is in the first relay that has it, whether it starts that or not" {
  var plan = Plan(), later = Relay(Job { ..job, scanner: 1, from: 500, until: 900 })
  later.extend(Offer { battery: 1, charge: 100, runs_low: 900 })
  plan.add(lasting_until([300, 900]))
  plan.add(later)
  expect plan.next_stay(1) is some(stay) and stay.job == job and stay.leg.from == 300
  expect plan.next_stay(2) is none
}
