// Chooses the batteries for this shift and the next. It's greedy, so its plans are good but may not
// be the best.
import ./chargers { Booking, Chargers, Priority }
import ./diagnosis { Diagnosis }
import ./forecast
import ./jobs
import ./model { Model }
import ./parts { Battery, BatteryId, Setup }
import ./plan { Job, Leg, Offer, Plan, Relay }
import ./rota { Now }
import ./stock { Rest, Return, Stock }
import ./trials
import ./units { Minute, Percent }
import ./warehouse { Warehouse }

// Nobody is sent a battery for fewer minutes than this, unless that finishes their shift.
const shortest_leg = 45

// A trial shorter than this wouldn't show much.
const shortest_trial = 120

pub type Schedule { pub readonly plan: Plan, pub readonly chargers: Chargers }
  // A battery is never in a scanner and a charger at once.
  claim are_apart(@plan, @chargers)

spec fn are_apart(plan: Plan, chargers: Chargers) -> Bool {
  every relay in plan.relays {
    every leg in relay.legs {
      every booking: Booking {
        if chargers.has(booking) { booking.leaves_free(leg.battery, leg.from, leg.until) }
      }
    }
  }
}

pub fn schedule(site: Warehouse, diagnosis: Diagnosis, now: Now) -> Schedule {
  claim result.chargers.slots.size == site.slots

  wanted = trials.wanted(site, diagnosis)
  var planner = Planner {
    site,
    model: diagnosis.model,
    stock: Stock(site, charging_priorities(site, diagnosis, wanted), now),
    trials: wanted,
  }

  planner.expect_overdue(now.minute)

  // The scanners that are out have the first call on the spares.
  planner.cover_loans(now.minute)
  planner.restock()
  for shift in site.settings.rota.shifts_ahead(now) {
    planner.cover_shift(jobs.open_in(site, shift, now.minute))
    planner.restock()
  }

  Schedule { plan: planner.plan, chargers: planner.stock.chargers }
}

// A trial can't start without its battery, and a charger's time buys least in a worn one.
fn charging_priorities(site: Warehouse, diagnosis: Diagnosis, wanted: [Setup]) -> List<Priority> {
  blamed = diagnosis.blamed()
  List.filled_by(site.batteries.size, id => {
    if wanted.any(setup => setup.battery == id) { return :urgent }
    if blamed.has(:battery(id)) { :last } else { :normal }
  })
}

type Planner {
  site: read Warehouse,
  model: read Model,
  stock: Stock,
  // The trials that have no place in the plan yet.
  trials: List<Setup>,
  plan: Plan = Plan(),
}
  claim are_apart(@plan, @stock.chargers)
  claim @stock.chargers.slots.size == @site.slots
  // The stock doesn't count on a battery until all of its legs are over.
  claim every relay in @plan.relays {
    every leg in relay.legs {
      @stock.rest_of(leg.battery) is some(rest) and leg.until <= rest.from
    }
  }

// Whether the stock can spare the battery by then. It has no say over one that's out on a loan.
spec fn Planner.can_send(self, battery: BatteryId, from: Minute) -> Bool {
  if @stock.rest_of(battery) is some(rest) { rest.from <= from }
}

spec fn Planner.can_run(self, relay: Relay) -> Bool {
  every leg in relay.legs { @can_send(leg.battery, leg.from) }
}

// A battery that's overdue is taken to be on its way back.
fn Planner.expect_overdue(edit self, now: Minute) {
  proved require @plan.relays.is_empty()
  claim every id, battery in @site.batteries {
    is_overdue(battery, now) or @stock.rest_of(id) == old @stock.rest_of(id)
  }

  for id, battery in @site.batteries {
    loan = battery.loan() else continue
    @trials.retain(setup => setup != loan.setup(id))
    if loan.until > now { continue }
    rest = Rest { charge: forecast.charge_now(@site, @model, id, now), from: now }
    @stock.hand_out(now, Return { battery: id, scanner: loan.scanner, rest })
  }
}

spec fn is_overdue(battery: Battery, now: Minute) -> Bool {
  battery.place is :in_use(loan) and loan.until <= now
}

spec fn is_running(battery: Battery, now: Minute) -> Bool {
  battery.place is :in_use(loan) and loan.until > now
}

// Whether the relay is the rest of a loan that's running, and starts with the battery that's out.
spec fn is_loan(relay: Relay, site: Warehouse, now: Minute) -> Bool {
  relay.legs.first() is some(leg)
    and site.batteries.get(leg.battery)?.place is some(:in_use(loan))
    and relay.job == Job { scanner: loan.scanner, area: loan.area, from: now, until: loan.until }
}

fn Planner.cover_loans(edit self, now: Minute) {
  proved require every id, battery in @site.batteries {
    if is_running(battery, now) { @stock.rest_of(id) is none }
  }

  // Even if a loan can't be covered to its end, each swap keeps its picker going for longer.
  loans = @running_loans(now)
  for at, relay in loans {
    invariant every later in at..loans.size { @stock.rest_of(loans[later].legs[0].battery) is none }

    @commit(@with_swaps(relay))
  }
}

// Each has just the battery that's out. The one that runs low soonest is first.
fn Planner.running_loans(self, now: Minute) -> List<Relay> {
  claim every relay in result { relay.legs.size == 1 and is_loan(relay, @site, now) }
  claim every i, a in result {
    every j, b in result { i == j or a.legs[0].battery != b.legs[0].battery }
  }

  var relays = List<Relay>()
  for id, battery in @site.batteries {
    invariant every relay in relays {
      relay.legs.size == 1 and is_loan(relay, @site, now) and relay.legs[0].battery < id
    }

    invariant every i, a in relays {
      every j, b in relays { i == j or a.legs[0].battery != b.legs[0].battery }
    }

    loan = battery.loan() else continue
    if loan.until <= now { continue }
    job = Job { scanner: loan.scanner, area: loan.area, from: now, until: loan.until }
    charge = forecast.charge_now(@site, @model, id, now)
    relays.push(started(job, Offer { ..@offer(job, id, battery.charge, battery.since), charge }))
  }

  relays.sorted_by(it => it.reach())
}

// The strongest batteries go to the hardest jobs that they can finish alone, to keep swaps few.
// The other jobs share what's left, easiest first, to keep gaps few.
fn Planner.cover_shift(edit self, open: [Job]) {
  var ordinary = List<Job>(), needing_swaps = List<Job>()
  for job in open {
    if not @cover_with_trial(job) { ordinary.push(job) }
  }

  for job in ordinary.sorted_by(it => -@charge_needed(it)) {
    if strongest(@offers(Relay(job))) is some(offer) and offer.runs_low >= job.until {
      @commit(started(job, offer))
    } else {
      needing_swaps.push(job)
    }
  }

  for job in reverse needing_swaps {
    relay = @with_swaps(Relay(job))
    @commit(if relay.is_complete() { relay } else { Relay(job) })
  }
}

// Returns false if the scanner has no trial, or that can't be done in this shift.
fn Planner.cover_with_trial(edit self, usual: Job) -> Bool {
  trial = @trials.first_where(setup => setup.scanner == usual.scanner) else return false
  job = Job { ..usual, area: trial.area }
  (_, charge) = @stock.available(job.scanner, job.from).first_where(it => it.0 == trial.battery)
    else return false
  relay = @with_swaps(started(job, @offer(job, trial.battery, charge, job.from)))
  if not relay.is_complete() or relay.legs[0].until - job.from < shortest_trial { return false }

  @trials.retain(setup => setup != trial)
  @commit(relay)
  true
}

fn Planner.charge_needed(self, job: Job) -> Int {
  drain = @model.drain([:scanner(job.scanner), :area(job.area)]).cautious
  (drain * F64(job.until - job.from)).to_int_clamped(0)
}

// A swap uses the weakest battery that can finish, which keeps the strong ones for whole shifts.
fn Planner.with_swaps(self, take start: Relay) -> Relay {
  claim result.job == start.job and result.legs.starts_with(start.legs)
  claim every leg in result.legs[start.legs.size..] {
    @stock.rest_of(leg.battery) is some(rest) and rest.from <= leg.from
  }

  var relay = start
  while not relay.is_complete() {
    offers = @offers(relay)
    finisher = offers.filter(it => it.runs_low >= relay.job.until).min_by(it => it.runs_low)
    relay.extend(finisher else strongest(offers) else break)
  }

  relay
}

fn strongest(offers: [Offer]) -> Offer? { offers.min_by(offer => (-offer.runs_low, offer.battery)) }

// The batteries that are worth sending out where this relay stops. One that's wanted for a trial is
// only offered if there's no other.
fn Planner.offers(self, relay: Relay) -> List<Offer> {
  claim every offer in result {
    not relay.uses(offer.battery)
      and @stock.rest_of(offer.battery) is some(rest)
      and rest.from <= relay.reach()
  }

  from = relay.reach()
  all = @stock.available(relay.job.scanner, from)
    .filter(((battery, _)) => not relay.uses(battery))
    .map(((battery, charge)) => @offer(relay.job, battery, charge, from))
    .filter(offer => offer.runs_low >= min(from + shortest_leg, relay.job.until))
  unreserved = all.filter(offer => not @trials.any(setup => setup.battery == offer.battery))
  if unreserved.is_empty() { all } else { unreserved }
}

fn Planner.offer(self, job: Job, battery: BatteryId, charge: Percent, from: Minute) -> Offer {
  runs_low = forecast.runs_low(@model, job.setup(battery), charge, from, @site.settings.reserve)
  Offer { battery, charge, runs_low }
}

fn started(job: Job, offer: Offer) -> Relay {
  var relay = Relay(job)
  relay.extend(offer)
  relay
}

fn Planner.commit(edit self, take relay: Relay) {
  proved require @can_run(relay)
  claim @plan.relays == old @plan.relays + [relay]
  claim every battery: BatteryId {
    relay.uses(battery) or @stock.rest_of(battery) == old @stock.rest_of(battery)
  }

  for leg in relay.legs {
    setup = relay.job.setup(leg.battery)
    charge = forecast.charge_left(@model, setup, leg.charge, leg.until - leg.from)
    rest = Rest { charge, from: leg.until }
    @stock.hand_out(leg.from, Return { battery: leg.battery, scanner: setup.scanner, rest })
  }

  @plan.add(relay)
}

fn Planner.restock(edit self) { @stock.take_back() }
