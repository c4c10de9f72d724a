// Judges a sheet by the board that all of it would leave.
import ./diagnosis { Diagnosis }
import ./parts { BatteryId, ScannerId }
import ./plan { Leg, Plan, Relay }
import ./planner
import ./preview
import ./rota { Now }
import ./sheet { Sheet }
import ./warehouse { Refusal, Warehouse }

pub data Fault { battery: BatteryId, reason: Refusal }

// If any move has a fault, there's no board to plan for, and the other lists are empty.
pub data Review {
  faults: List<Fault> = [],
  // The plan for each loan that the sheet makes.
  loans: List<Relay> = [],
  // The plans for the scanners that are still out and would run low with no spare. Those that are
  // `stranded` would last longer without the sheet's loans.
  stranded: List<Relay> = [],
  found_short: List<Relay> = [],
  // The batteries whose use by the sheet's loans is to blame for that.
  spares_taken: List<BatteryId> = [],
}

// `learned` is the diagnosis with the sheet's readings in.
pub fn Review.new(site: Warehouse, learned: Diagnosis, proposed: Sheet, now: Now) -> Review {
  returned = sheet.with_returns(site, proposed.returns, now.minute)
  faults = proposed.moves.filter_map(move => {
    Fault { battery: move.battery, reason: try proposed.fault_in(move, returned, now.minute) }
  })

  if not faults.is_empty() { return Review { faults } }

  after = proposed.applied_to(site, now.minute)
  plan = planner.schedule(after, learned, now).plan
  var loans = List<Relay>(), still_out = List<Relay>()
  for id, battery in after.batteries {
    loan = battery.loan() else continue
    if loan.until <= now.minute { continue }
    relay = plan.relay_for(loan.scanner) else panic("every running loan is planned")
    if proposed.moves.any(move => move.battery == id) {
      loans.push(relay)
    } else {
      still_out.push(relay)
    }
  }

  // Planning is slow, and the second plan only matters if someone is short in the first.
  short = still_out.filter(relay => not relay.is_complete())
  if short.is_empty() or loans.is_empty() { return Review { loans, found_short: short } }
  unlent = proposed.without_loans(returned).applied_to(site, now.minute)
  without = planner.schedule(unlent, learned, now).plan
  stranded = short.filter(it => it.reach() < without.reach_of(it.job.scanner))
  Review {
    spares_taken: spares_taken(loans, stranded, still_out, without),
    found_short: short.filter(it => not stranded.has(it)),
    loans,
    stranded,
  }
}

// Usually a loan has the stranded scanner's own spare. It may instead have another scanner's, which
// then falls back on this one's. If it isn't that either, any of the loans could be to blame.
fn spares_taken(
  loans: [Relay],
  stranded: [Relay],
  still_out: [Relay],
  without: Plan,
) -> List<BatteryId> {
  if stranded.is_empty() { return [] }
  used = loans.flat_map(relay => relay.legs.map(leg => leg.battery))
  for relays in [stranded, still_out] {
    unharmed = relays.filter_map(it => without.relay_for(it.job.scanner))
    taken = used.filter(id => unharmed.any(it => it.uses(id)))
    if not taken.is_empty() { return taken }
  }

  used
}

pub fn Review.is_allowed(self) -> Bool {
  @faults.is_empty() and @stranded.is_empty() and @loans.all(relay => relay.is_complete())
}

pub fn Review.fault_of(self, battery: BatteryId) -> Refusal? {
  @faults.first_where(it => it.battery == battery)?.reason
}

pub fn Review.loan_to(self, scanner: ScannerId) -> Relay? {
  @loans.first_where(it => it.job.scanner == scanner)
}

// The first leg of this loan that has a spare which it mustn't take.
pub fn Review.taking_in(self, loan: Relay) -> Leg? {
  loan.legs.first_where(leg => @spares_taken.has(leg.battery))
}

// A sheet is judged here, against the warehouse that it changes, whatever the page has shown.
pub fn record(edit site: Warehouse, proposed: Sheet, now: Now) {
  after = proposed.applied_to(site, now.minute)
  if not Review(site, Diagnosis(after.runs, after.areas), proposed, now).is_allowed() {
    fail Refusal.falls_short
  }

  site = after
}
