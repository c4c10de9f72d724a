// What a plan has to be. The planner may choose as it likes, but can only build one from these.
import ./parts { AreaId, BatteryId, Loan, ScannerId, Setup }
import ./rota { Shift }
import ./units { Minute, Percent }

// A scanner that needs power in an area for a stretch of time.
pub data Job { scanner: ScannerId, area: AreaId, from: Minute, until: Minute }

pub fn Job.setup(self, battery: BatteryId) -> Setup {
  Setup { battery, scanner: @scanner, area: @area }
}

pub fn Job.loan(self) -> Loan { Loan { scanner: @scanner, area: @area, until: @until } }

// A battery that could go in with this charge, and when it's predicted to reach the reserve.
pub data Offer { battery: BatteryId, charge: Percent, runs_low: Minute }

pub data Leg { battery: BatteryId, charge: Percent, from: Minute, until: Minute, runs_low: Minute }

pub fn Leg.minutes(self) -> Int { @until - @from }

// A battery's time on a job.
pub data Stay { job: Job, leg: Leg }

// Batteries that take over from one another. Every leg after the first is a swap.
pub type Relay { pub readonly job: Job, pub readonly legs: List<Leg> }
  claim @job.from < @job.until
  claim every leg in @legs {
    leg.from <= leg.until and leg.until == min(leg.runs_low, @job.until)
  }
  claim @legs.is_empty() or @legs[0].from == @job.from
  claim every i in 1..@legs.size { @legs[i].from == @legs[i - 1].until }
  // A swap is for another battery.
  claim every later in 0..@legs.size {
    every earlier in 0..later { @legs[earlier].battery != @legs[later].battery }
  }

pub fn Relay.new(job: Job) -> Relay {
  require job.from < job.until

  Relay { job, legs: [] }
}

// How far into the job the batteries last.
pub fn Relay.reach(self) -> Minute { @legs.last()?.until else @job.from }

pub fn Relay.is_complete(self) -> Bool { @reach() == @job.until }

pub fn Relay.uses(self, battery: BatteryId) -> Bool { @legs.any(leg => leg.battery == battery) }

// A battery that's already low gets a leg of no length, so its swap is due at once.
pub fn Relay.extend(edit self, offer: Offer) {
  proved require not @uses(offer.battery)
  claim @reach() == offer.runs_low.clamp(old @reach(), @job.until)
  claim @legs.last()?.runs_low == max(offer.runs_low, old @reach())

  from = @reach()
  runs_low = max(from, offer.runs_low)
  until = min(runs_low, @job.until)
  @legs.push(Leg { battery: offer.battery, charge: offer.charge, from, until, runs_low })
}

// Whether both would need one battery at the same time.
spec fn Relay.clashes_with(self, other: Relay) -> Bool {
  @legs.any(
    a => other.legs.any(b => a.battery == b.battery and a.from < b.until and b.from < a.until)
  )
}

// A battery is never in two scanners at once.
pub type Plan { pub readonly relays: List<Relay> }
  claim every later in 0..@relays.size {
    every earlier in 0..later { not @relays[earlier].clashes_with(@relays[later]) }
  }

pub fn Plan.new() -> Plan { Plan { relays: [] } }

pub fn Plan.add(edit self, take relay: Relay) {
  proved require not @relays.any(other => other.clashes_with(relay))

  @relays.push(relay)
}

// The scanner's first relay, which is that of its loan if it has one running.
pub fn Plan.relay_for(self, scanner: ScannerId) -> Relay? {
  @relays.first_where(relay => relay.job.scanner == scanner)
}

// How far the batteries last in the scanner's first relay, which it has to have.
pub fn Plan.reach_of(self, scanner: ScannerId) -> Minute {
  (@relay_for(scanner) else panic("the scanner is in the plan")).reach()
}

// The battery's next job, which is its loan if it has one running.
pub fn Plan.next_stay(self, battery: BatteryId) -> Stay? {
  for relay in @relays {
    leg = relay.legs.first_where(it => it.battery == battery) else continue
    return Stay { job: relay.job, leg }
  }

  none
}

pub fn Plan.during(self, shift: Shift) -> List<Relay> {
  @relays.filter(relay => relay.job.from < shift.until and shift.from < relay.job.until)
}

pub fn Plan.assignments(self) -> List<Relay> { @relays.filter(relay => relay.is_complete()) }

// The jobs that the batteries can't cover. They're reported, and never passed off as assignments.
pub fn Plan.gaps(self) -> List<Relay> { @relays.filter(relay => not relay.is_complete()) }

// A gap only has batteries in it if its scanner is already out.
pub fn Plan.has_a_short_loan(self) -> Bool {
  @relays.any(relay => not relay.is_complete() and not relay.legs.is_empty())
}

// Any assignment whose battery is predicted to fall short has a swap, no later than it runs low.
pub proof fn short_assignments_have_a_swap(plan: Plan, relay: Relay) {
  require plan.assignments().has(relay)
  claim not relay.legs.is_empty()
  claim if relay.legs[0].runs_low < relay.job.until {
    relay.legs.size >= 2 and relay.legs[1].from <= relay.legs[0].runs_low
  }
}

// At every minute of an assignment, the picker has a battery that's predicted to be above its
// reserve.
pub proof fn no_picker_is_stranded(plan: Plan, relay: Relay, minute: Minute) {
  require plan.assignments().has(relay)
  require relay.job.from <= minute < relay.job.until

  claim any leg in relay.legs { leg.from <= minute < leg.until and minute < leg.runs_low }

  some_leg_covers(relay, relay.legs.size - 1, minute)
}

proof fn some_leg_covers(relay: Relay, last: Size, minute: Minute) {
  require last < relay.legs.size and relay.job.from <= minute < relay.legs[last].until
  claim any leg in relay.legs { leg.from <= minute < leg.until }

  if minute < relay.legs[last].from { some_leg_covers(relay, last - 1, minute) }
}
