// Chooses the batteries for this shift and the next. It's greedy, so its plans are good but may not
// be the best.
import ./chargers { Chargers, Priority }
import ./diagnosis { Diagnosis }
import ./forecast
import ./jobs
import ./model { Model }
import ./parts { BatteryId, Setup }
import ./plan { Job, Offer, Plan, Relay }
import ./rota { Now }
import ./stock { Return, Stock }
import ./trials
import ./units { Minute, Percent }
import ./warehouse { Warehouse }

// Nobody is sent a battery for fewer minutes than this, unless that finishes their shift.
const shortest_leg = 45

// A trial shorter than this wouldn't show much.
const shortest_trial = 120

pub data Schedule { plan: Plan, chargers: Chargers }

pub fn schedule(site: Warehouse, diagnosis: Diagnosis, now: Now) -> Schedule {
  wanted = trials.wanted(site, diagnosis)
  var planner = Planner {
    site,
    model: diagnosis.model,
    stock: Stock(site, charging_priorities(site, diagnosis, wanted), now),
    trials: wanted,
  }

  // The scanners that are out have the first call on the spares.
  planner.cover_loans(now.minute)
  planner.restock()
  for shift in site.settings.rota.shifts_ahead(now) {
    planner.cover_shift(jobs.open_in(site, shift, now.minute))
    planner.restock()
  }

  Schedule { plan: planner.plan, chargers: planner.stock.chargers }
}

// A trial can't start without its battery, and a charger's time buys least in a worn one.
fn charging_priorities(site: Warehouse, diagnosis: Diagnosis, wanted: [Setup]) -> List<Priority> {
  blamed = diagnosis.blamed()
  List.filled_by(site.batteries.size, id => {
    if wanted.any(setup => setup.battery == id) { return :urgent }
    if blamed.has(:battery(id)) { :last } else { :normal }
  })
}

type Planner {
  site: read Warehouse,
  model: read Model,
  stock: Stock,
  // The trials that have no place in the plan yet.
  trials: List<Setup>,
  plan: Plan = Plan(),
  returns: List<Return> = [],
}

fn Planner.cover_loans(edit self, now: Minute) {
  var relays = List<Relay>()
  for id, battery in @site.batteries {
    loan = battery.loan() else continue
    @trials.retain(setup => setup != loan.setup(id))
    charge = forecast.charge_now(@site, @model, id, now)
    if loan.until <= now {
      @returns.push(Return { battery: id, scanner: loan.scanner, charge, at: now })
      continue
    }

    job = Job { scanner: loan.scanner, area: loan.area, from: now, until: loan.until }
    relays.push(started(job, Offer { ..@offer(job, id, battery.charge, battery.since), charge }))
  }

  // Even if a loan can't be covered to its end, each swap keeps its picker going for longer.
  for relay in relays.sorted_by(it => it.reach()) { @commit(@with_swaps(relay)) }
}

// The strongest batteries go to the hardest jobs that they can finish alone, to keep swaps few.
// The other jobs share what's left, easiest first, to keep gaps few.
fn Planner.cover_shift(edit self, open: [Job]) {
  var ordinary = List<Job>(), needing_swaps = List<Job>()
  for job in open {
    if not @cover_with_trial(job) { ordinary.push(job) }
  }

  for job in ordinary.sorted_by(it => -@charge_needed(it)) {
    if strongest(@offers(Relay(job))) is some(offer) and offer.runs_low >= job.until {
      @commit(started(job, offer))
    } else {
      needing_swaps.push(job)
    }
  }

  for job in reverse needing_swaps {
    relay = @with_swaps(Relay(job))
    @commit(if relay.is_complete() { relay } else { Relay(job) })
  }
}

// Returns false if the scanner has no trial, or that can't be done in this shift.
fn Planner.cover_with_trial(edit self, usual: Job) -> Bool {
  trial = @trials.first_where(setup => setup.scanner == usual.scanner) else return false
  job = Job { ..usual, area: trial.area }
  (_, charge) = @stock.available(job.scanner, job.from).first_where(it => it.0 == trial.battery)
    else return false
  relay = @with_swaps(started(job, @offer(job, trial.battery, charge, job.from)))
  if not relay.is_complete() or relay.legs[0].until - job.from < shortest_trial { return false }

  @trials.retain(setup => setup != trial)
  @commit(relay)
  true
}

fn Planner.charge_needed(self, job: Job) -> Int {
  drain = @model.drain([:scanner(job.scanner), :area(job.area)]).cautious
  (drain * F64(job.until - job.from)).to_int_clamped(0)
}

// A swap uses the weakest battery that can finish, which keeps the strong ones for whole shifts.
fn Planner.with_swaps(self, take start: Relay) -> Relay {
  var relay = start
  while not relay.is_complete() {
    offers = @offers(relay)
    finisher = offers.filter(it => it.runs_low >= relay.job.until).min_by(it => it.runs_low)
    relay.extend(finisher else strongest(offers) else break)
  }

  relay
}

fn strongest(offers: [Offer]) -> Offer? { offers.min_by(offer => (-offer.runs_low, offer.battery)) }

// The batteries that are worth sending out where this relay stops. One that's wanted for a trial is
// only offered if there's no other.
fn Planner.offers(self, relay: Relay) -> List<Offer> {
  from = relay.reach()
  all = @stock.available(relay.job.scanner, from)
    .filter(((battery, _)) => not relay.legs.any(leg => leg.battery == battery))
    .map(((battery, charge)) => @offer(relay.job, battery, charge, from))
    .filter(offer => offer.runs_low >= min(from + shortest_leg, relay.job.until))
  unreserved = all.filter(offer => not @trials.any(setup => setup.battery == offer.battery))
  if unreserved.is_empty() { all } else { unreserved }
}

fn Planner.offer(self, job: Job, battery: BatteryId, charge: Percent, from: Minute) -> Offer {
  runs_low = forecast.runs_low(@model, job.setup(battery), charge, from, @site.settings.reserve)
  Offer { battery, charge, runs_low }
}

fn started(job: Job, offer: Offer) -> Relay {
  var relay = Relay(job)
  relay.extend(offer)
  relay
}

fn Planner.commit(edit self, take relay: Relay) {
  for leg in relay.legs {
    @stock.hand_out(leg.battery, leg.from)
    setup = relay.job.setup(leg.battery)
    charge = forecast.charge_left(@model, setup, leg.charge, leg.until - leg.from)
    @returns.push(Return { battery: leg.battery, scanner: setup.scanner, charge, at: leg.until })
  }

  // allow(slow-guard): A plan has a few relays for each scanner.
  @plan.add(relay)
}

fn Planner.restock(edit self) { @stock.take_back(replace(edit @returns, [])) }
