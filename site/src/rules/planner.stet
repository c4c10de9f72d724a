// Chooses the batteries for this shift and the next. It's greedy, so its plans are good but may not
// be the best.
//
// `plan_once` plans with just the trials and the top-ups that it's given. Around that,
// `top_ups.weigh_top_ups` chooses the top-ups, and around that `weigh_trials` chooses whether the
// trials, which are the suggested swaps, go ahead.
import ./chargers { Booking, Chargers, Priority }
import ./diagnosis { Diagnosis }
import ./forecast
import ./jobs
import ./model
import ./parts { Battery, BatteryId, Setup }
import ./plan { Job, Leg, Offer, Plan, Relay }
import ./promises { Basis }
import ./rota { Now }
import ./stock { DueBack, Pickup, Rest, Stock }
import ./top_ups
import ./trials
import ./units { Minute, Percent }
import ./warehouse { Warehouse }

part proofs/planner

// Nobody is sent a battery for fewer minutes than this, unless that finishes their shift.
const shortest_leg = 45

// A trial shorter than this wouldn't show much.
const shortest_trial = 120

pub type Schedule { pub readonly plan: Plan, pub readonly chargers: Chargers }
  // A battery is never in a scanner and a charger at once.
  claim are_apart(@plan, @chargers)

spec fn are_apart(plan: Plan, chargers: Chargers) -> Bool {
  every relay in plan.relays {
    every leg in relay.legs {
      every booking: Booking {
        if chargers.has(booking) { booking.leaves_free(leg.battery, leg.from, leg.until) }
      }
    }
  }
}

pub fn schedule(site: Warehouse, diagnosis: Diagnosis, now: Now) -> Schedule {
  spec basis = Basis { site, diagnosis, now: now.minute }
  claim basis.accounts_for(result.plan.relays, result.chargers)
  claim basis.has_every_loan(result.plan)
  claim basis.leaves_out_suspects(result.plan, result.chargers)
  claim result.chargers.slots.size == site.slots and result.chargers.settings == site.settings

  // Every drain that it goes by has the allowances for fast runs.
  claim never uses model.Model.drain except [Diagnosis.planned_drain]

  // No scanner that's out runs low any sooner for the sake of a trial.
  claim if top_ups.weigh_top_ups([], site, diagnosis, now) returns plain {
    every battery in site.batteries {
      if battery.place is :in_use(loan) and loan.until > now.minute {
        result.plan.relay_for(loan.scanner) is some(relay)
          and plain.plan.relay_for(loan.scanner) is some(other)
          and relay.reach() >= other.reach()
      }
    }
  }

  weigh_trials(trials.wanted(site, diagnosis), site, diagnosis, now)
}

// A trial's battery is charged first and held back, which can cost a picker their spare. If it
// would, the trials wait.
fn weigh_trials(wanted: [Setup], site: Warehouse, diagnosis: Diagnosis, now: Now) -> Schedule {
  with_trials = top_ups.weigh_top_ups(wanted, site, diagnosis, now)
  if wanted.is_empty() or not with_trials.plan.has_a_short_loan() { return with_trials }

  without = top_ups.weigh_top_ups([], site, diagnosis, now)
  is_costly = site.batteries.any(battery => {
    battery.place is :in_use(loan)
      and loan.until > now.minute
      and with_trials.plan.reach_of(loan.scanner) < without.plan.reach_of(loan.scanner)
  })

  if is_costly { without } else { with_trials }
}

pub fn plan_once(
  wanted: [Setup],
  topped_up: [BatteryId],
  site: Warehouse,
  diagnosis: Diagnosis,
  now: Now,
) -> Schedule {
  spec basis = Basis { site, diagnosis, now: now.minute }
  claim basis.accounts_for(result.plan.relays, result.chargers)
  claim basis.has_every_loan(result.plan)
  claim basis.leaves_out_suspects(result.plan, result.chargers)
  claim result.chargers.slots.size == site.slots and result.chargers.settings == site.settings

  var planner = Planner {
    site,
    diagnosis,
    now: now.minute,
    stock: Stock(site, charging_priorities(site, diagnosis, wanted), topped_up, now),
    trials: copy wanted,
  }

  planner.expect_overdue()

  // The scanners that are out have the first call on the spares.
  planner.cover_loans()
  planner.restock()
  for shift in site.settings.rota.shifts_ahead(now) {
    planner.cover_shift(jobs.open_in(site, shift, now.minute))
    planner.restock()
  }

  Schedule { plan: planner.plan, chargers: planner.stock.chargers }
}

// A trial can't start without its battery, and a charger's time buys least in a worn one.
fn charging_priorities(site: Warehouse, diagnosis: Diagnosis, wanted: [Setup]) -> List<Priority> {
  blamed = diagnosis.blamed()
  List.filled_by(site.batteries.size, id => {
    if wanted.any(setup => setup.battery == id) { return :urgent }
    if blamed.has(:battery(id)) { :last } else { :normal }
  })
}

type Planner {
  site: read Warehouse,
  diagnosis: read Diagnosis,
  now: Minute,
  stock: Stock,
  // The trials that have no place in the plan yet.
  trials: List<Setup>,
  plan: Plan = Plan(),
}
  claim are_apart(@plan, @stock.chargers)
  claim @stock.chargers.slots.size == @site.slots and @stock.chargers.settings == @site.settings
  claim @basis().accounts_for(@plan.relays, @stock.chargers)
  claim knows_every_rest(@basis(), @plan.relays, @stock)
  claim every id: BatteryId {
    @stock.rest_of(id) is none or promises.is_in_service(@site, id)
  }
  // The stock doesn't count on a battery until all of its legs are over.
  claim every relay in @plan.relays {
    every leg in relay.legs {
      @stock.rest_of(leg.battery) is some(rest) and leg.until <= rest.from
    }
  }

spec fn knows_every_rest(basis: Basis, relays: [Relay], stock: Stock) -> Bool {
  every id: BatteryId {
    if stock.rest_of(id) is some(rest) {
      basis.is_rest(id, promises.last_stay(relays, relays.size, id), rest)
    }
  }
}

spec fn Planner.basis(self) -> Basis { Basis { site: @site, diagnosis: @diagnosis, now: @now } }

// Whether each battery is either out on this job already, or one that the stock can give it.
spec fn Planner.can_run(self, relay: Relay) -> Bool {
  every leg in relay.legs {
    (@basis().is_on_loan(relay.job, leg) and @stock.rest_of(leg.battery) is none)
      or @can_send(relay.job, leg)
  }
}

spec fn Planner.can_send(self, job: Job, leg: Leg) -> Bool {
  @basis().is_forecast(job, leg, leg.charge, leg.from) and @stock.can_give(promises.pickup_for(leg))
}

// Whether it could send this battery, if it went in at that time.
spec fn Planner.can_offer(self, job: Job, offer: Offer, at: Minute) -> Bool {
  @basis().is_low_at(job, offer.battery, offer.charge, at, at, max(at, offer.runs_low))
    and @stock.can_give(Pickup { battery: offer.battery, at, charge: offer.charge })
}

// A battery that's overdue is taken to be on its way back.
fn Planner.expect_overdue(edit self) {
  proved require @plan.relays.is_empty()
  claim every id, battery in @site.batteries {
    if is_running(battery, @now) { @stock.rest_of(id) == old @stock.rest_of(id) }
  }

  for id, battery in @site.batteries {
    loan = battery.loan() else continue
    @trials.retain(setup => setup != loan.setup(id))
    if loan.until > @now { continue }
    rest = Rest { charge: forecast.charge_now(@site, @diagnosis, id, @now), from: @now }
    @stock.hand_out(@now, DueBack { battery: id, scanner: loan.scanner, rest })
  }
}

spec fn is_running(battery: Battery, now: Minute) -> Bool {
  battery.place is :in_use(loan) and loan.until > now
}

fn Planner.cover_loans(edit self) {
  proved require @plan.relays.is_empty()
  proved require every id, battery in @site.batteries {
    if is_running(battery, @now) { @stock.rest_of(id) is none }
  }

  claim @basis().has_every_loan(@plan)

  // Even if a loan can't be covered to its end, each swap keeps its picker going for longer.
  loans = @running_loans()
  for at, relay in loans {
    invariant every later in at..loans.size { @stock.rest_of(loans[later].legs[0].battery) is none }

    invariant @plan.relays.size == at

    // The plan so far is the loans that are done, each still led by the battery that's out.
    invariant every i, made in @plan.relays {
      made.job == loans[i].job and made.legs.first() == loans[i].legs[0]
    }

    @commit(@with_swaps(relay))
  }

  proof loans_come_first(self, loans)
}

// Each has just the battery that's out. The one that runs low soonest is first.
fn Planner.running_loans(self) -> List<Relay> {
  claim @are_loans(result, @site.batteries.size)

  var relays = List<Relay>()
  for id, battery in @site.batteries {
    invariant @are_loans(relays, id)

    loan = battery.loan() else continue
    if loan.until <= @now { continue }
    job = Job { scanner: loan.scanner, area: loan.area, from: @now, until: loan.until }
    charge = forecast.charge_now(@site, @diagnosis, id, @now)
    relays.push(started(job, Offer { ..@offer(job, id, battery.charge, battery.since), charge }))
  }

  relays.sorted_by(it => it.reach())
}

// Whether there's just one relay for each running loan, among this many of the first batteries.
spec fn Planner.are_loans(self, relays: [Relay], count: Size) -> Bool {
  (every relay in relays {
    relay.legs.size == 1
      and relay.legs[0].battery < count
      and @basis().is_on_loan(relay.job, relay.legs[0])
  })
    and (every i, a in relays {
      every j, b in relays { i == j or a.legs[0].battery != b.legs[0].battery }
    })
    and every id, battery in @site.batteries {
      if id < count and is_running(battery, @now) {
        any relay in relays { relay.legs[0].battery == id }
      }
    }
}

// The strongest batteries go to the hardest jobs that they can finish alone, to keep swaps few.
// The other jobs share what's left, easiest first, to keep gaps few.
fn Planner.cover_shift(edit self, open: [Job]) {
  claim @plan.relays.starts_with(old @plan.relays)

  var ordinary = List<Job>(), needing_swaps = List<Job>()
  for job in open {
    if not @cover_with_trial(job) { ordinary.push(job) }
  }

  for job in ordinary.sorted_by(it => -@charge_needed(it)) {
    if strongest(@offers(Relay(job))) is some(offer) and offer.runs_low >= job.until {
      @commit(started(job, offer))
    } else {
      needing_swaps.push(job)
    }
  }

  for job in reverse needing_swaps {
    relay = @with_swaps(Relay(job))
    @commit(if relay.is_complete() { relay } else { Relay(job) })
  }
}

// Returns false if the scanner has no trial, or that can't be done in this shift.
fn Planner.cover_with_trial(edit self, usual: Job) -> Bool {
  claim @plan.relays.starts_with(old @plan.relays)

  trial = @trials.first_where(setup => setup.scanner == usual.scanner) else return false
  job = Job { ..usual, area: trial.area }
  pickup = @stock.available(job.scanner, job.from).first_where(it => it.battery == trial.battery)
    else return false
  relay = @with_swaps(started(job, @offer(job, trial.battery, pickup.charge, job.from)))
  if not relay.is_complete() or relay.legs[0].until - job.from < shortest_trial { return false }

  @trials.retain(setup => setup != trial)
  @commit(relay)
  true
}

fn Planner.charge_needed(self, job: Job) -> Int {
  drain = @diagnosis.planned_drain([:scanner(job.scanner), :area(job.area)]).cautious
  (drain * F64(job.until - job.from)).to_int_clamped(0)
}

// A swap uses the weakest battery that can finish, which keeps the strong ones for whole shifts.
fn Planner.with_swaps(self, take start: Relay) -> Relay {
  claim result.job == start.job and result.legs.starts_with(start.legs)
  claim every leg in result.legs[start.legs.size..] { @can_send(result.job, leg) }

  var relay = start
  while not relay.is_complete() {
    offers = @offers(relay)
    finisher = offers.filter(it => it.runs_low >= relay.job.until).min_by(it => it.runs_low)
    relay.extend(finisher else strongest(offers) else break)
  }

  relay
}

fn strongest(offers: [Offer]) -> Offer? { offers.min_by(offer => (-offer.runs_low, offer.battery)) }

// The batteries that are worth sending out where this relay stops. One that's wanted for a trial is
// only offered if there's no other.
fn Planner.offers(self, relay: Relay) -> List<Offer> {
  claim every offer in result {
    not relay.uses(offer.battery) and @can_offer(relay.job, offer, relay.reach())
  }

  from = relay.reach()
  all = @stock.available(relay.job.scanner, from)
    .filter(it => not relay.uses(it.battery))
    .map(it => @offer(relay.job, it.battery, it.charge, from))
    .filter(offer => offer.runs_low >= min(from + shortest_leg, relay.job.until))
  unreserved = all.filter(offer => not @trials.any(setup => setup.battery == offer.battery))
  if unreserved.is_empty() { all } else { unreserved }
}

fn Planner.offer(self, job: Job, battery: BatteryId, charge: Percent, from: Minute) -> Offer {
  claim result.battery == battery and result.charge == charge
  claim every start: Minute {
    @basis().is_low_at(job, battery, charge, from, start, max(start, result.runs_low))
  }

  runs_low = forecast.runs_low(@diagnosis, job.setup(battery), charge, from, @site.settings.reserve)
  Offer { battery, charge, runs_low }
}

fn started(job: Job, offer: Offer) -> Relay {
  var relay = Relay(job)
  relay.extend(offer)
  relay
}

fn Planner.commit(edit self, relay: Relay) {
  proved require @can_run(relay)
  claim @plan.relays == old @plan.relays + [relay]
  claim every battery: BatteryId {
    relay.uses(battery) or @stock.rest_of(battery) == old @stock.rest_of(battery)
  }

  spec before = self
  send_out(edit @stock, relay, @diagnosis)
  @plan.add(relay)
  proof accounts_carry_over(before, relay, @stock, @plan.relays)
}

// Takes the relay's batteries from the stock, and says when each will be back, and with what
// charge.
fn send_out(edit stock: Stock, relay: Relay, diagnosis: Diagnosis) {
  claim has_sent_out(old stock, stock, relay.job, relay.legs, diagnosis)

  for at, leg in relay.legs {
    invariant has_sent_out(old stock, stock, relay.job, relay.legs[..at], diagnosis)

    setup = relay.job.setup(leg.battery)
    rest = Rest {
      charge: forecast.charge_left(diagnosis, setup, leg.charge, leg.minutes()),
      from: leg.until,
    }

    stock.hand_out(leg.from, DueBack { battery: leg.battery, scanner: setup.scanner, rest })
  }
}

spec fn has_sent_out(
  before: Stock,
  after: Stock,
  job: Job,
  legs: [Leg],
  diagnosis: Diagnosis,
) -> Bool {
  after.chargers.are_cut_from(before.chargers)
    and after.chargers.slots.size == before.chargers.slots.size
    and after.chargers.settings == before.chargers.settings
    and (every leg in legs {
      after.chargers.are_done_with(leg.battery, leg.from)
        and after.rest_of(leg.battery) is some(rest)
        and rest.from == leg.until
        and promises.is_left_after(diagnosis, job, leg, rest)
    })
    and (every id: BatteryId {
      legs.any(leg => leg.battery == id) or after.rest_of(id) == before.rest_of(id)
    })
    and every pickup: Pickup {
      if legs.all(leg => leg.battery != pickup.battery or pickup.at <= leg.from) {
        pickup.survives(before.chargers, after.chargers)
      }
    }
}

fn Planner.restock(edit self) {
  spec before = @stock.chargers
  @stock.take_back()
  proof still_accounts_for(@basis(), @plan.relays, before, @stock.chargers)
}
