// Judges a sheet by the board that all of it would leave, and records one that passes.
import ./diagnosis { Diagnosis }
import ./parts { BatteryId, ScannerId }
import ./plan { Leg, Plan, Relay }
import ./planner
import ./preview
import ./rota { Now }
import ./sheet { RefusedMove, Sheet }
import ./warehouse { Refusal, Warehouse }

// If any move is refused, there's no board to plan for, and the other lists are empty.
pub data Review {
  refused_moves: List<RefusedMove> = [],
  // The plan for each loan that the sheet makes.
  loans: List<Relay> = [],
  // The plans for the scanners that are still out and would run low with no spare. Those that are
  // `stranded` would last longer without the sheet's loans.
  stranded: List<Relay> = [],
  found_short: List<Relay> = [],
  // The batteries whose use by the sheet's loans is to blame for that.
  spares_taken: List<BatteryId> = [],
}

// `learned` is the diagnosis with the sheet's readings in.
pub fn Review.new(site: Warehouse, learned: Diagnosis, proposed: Sheet, now: Now) -> Review {
  claim if proposed.is_possible(site, now.minute) { succeeds }
  claim if succeeds {
    result.is_allowed()
      == (proposed.is_possible(site, now.minute) and is_prudent(site, learned, proposed, now))
  }

  // Every scanner that's still out and would be short is named, whether or not it holds the sheet
  // up.
  claim if succeeds and proposed.applied_to(site, now.minute) returns after {
    result.names_all_that_are_short(
      after,
      planner.schedule(after, learned, now).plan,
      proposed,
      now,
    )
  }

  returned = sheet.with_returns(site, proposed.returns, now.minute)
  refused_moves = proposed.refused_moves(returned, now.minute)
  if not refused_moves.is_empty() { return Review { refused_moves } }

  after = proposed.applied_to(site, now.minute)
  plan = planner.schedule(after, learned, now).plan

  // Planning is slow, and the second plan only matters if some loan is short in the first.
  if not proposed.has_loans() or not plan.has_a_short_loan() {
    return compare(after, plan, plan, proposed, now)
  }

  unlent = proposed.without_loans(returned).applied_to(site, now.minute)
  compare(after, plan, planner.schedule(unlent, learned, now).plan, proposed, now)
}

// `plan` is for the board `after` the sheet, and `without` for the one without its loans.
fn compare(after: Warehouse, plan: Plan, without: Plan, proposed: Sheet, now: Now) -> Review {
  claim result.is_allowed() == every id, battery in after.batteries {
    if battery.place is :in_use(loan) and loan.until > now.minute {
      plan.relay_for(loan.scanner) is some(relay)
        and (relay.is_complete()
          or (not proposed.has_move_for(id) and relay.reach() >= without.reach_of(loan.scanner)))
    }
  }

  claim result.names_all_that_are_short(after, plan, proposed, now)

  loans = running(after, plan, proposed, true, now)
  still_out = running(after, plan, proposed, false, now)
  short = still_out.filter(it => not it.is_complete())
  stranded = short.filter(it => it.reach() < without.reach_of(it.job.scanner))
  found_short = short.filter(it => it.reach() >= without.reach_of(it.job.scanner))
  Review {
    spares_taken: spares_taken(loans, stranded, still_out, without),
    loans,
    stranded,
    found_short,
  }
}

spec fn Review.names_all_that_are_short(
  self,
  after: Warehouse,
  plan: Plan,
  proposed: Sheet,
  now: Now,
) -> Bool {
  every id, battery in after.batteries {
    if battery.place is :in_use(loan)
        and loan.until > now.minute
        and not proposed.has_move_for(id) {
      plan.relay_for(loan.scanner) is some(relay)
        and (relay.is_complete() or @stranded.has(relay) or @found_short.has(relay))
    }
  }
}

// The plans for the running loans that the sheet has made, or else for those that it hasn't.
fn running(after: Warehouse, plan: Plan, proposed: Sheet, are_new: Bool, now: Now) -> List<Relay> {
  claim every relay: Relay {
    result.has(relay) == any id, battery in after.batteries {
      battery.place is :in_use(loan)
        and loan.until > now.minute
        and proposed.has_move_for(id) == are_new
        and plan.relay_for(loan.scanner) == relay
    }
  }

  claim every id, battery in after.batteries {
    if battery.place is :in_use(loan)
        and loan.until > now.minute
        and proposed.has_move_for(id) == are_new {
      plan.relay_for(loan.scanner) is some(relay) and result.has(relay)
    }
  }

  var relays = List<Relay>()
  for id, battery in after.batteries {
    loan = battery.loan() else continue
    if loan.until <= now.minute or proposed.has_move_for(id) != are_new { continue }
    relays.push(plan.relay_for(loan.scanner) else panic("every running loan is planned"))
  }

  relays
}

// Usually a loan has the stranded scanner's own spare. It may instead have another scanner's, which
// then falls back on this one's. If it isn't that either, any of the loans could be to blame.
fn spares_taken(
  loans: [Relay],
  stranded: [Relay],
  still_out: [Relay],
  without: Plan,
) -> List<BatteryId> {
  if stranded.is_empty() { return [] }
  used = loans.flat_map(relay => relay.legs.map(leg => leg.battery))
  for relays in [stranded, still_out] {
    unharmed = relays.filter_map(it => without.relay_for(it.job.scanner))
    taken = used.filter(id => unharmed.any(it => it.uses(id)))
    if not taken.is_empty() { return taken }
  }

  used
}

pub fn Review.is_allowed(self) -> Bool {
  @refused_moves.is_empty() and @stranded.is_empty() and @loans.all(relay => relay.is_complete())
}

pub fn Review.refusal_of(self, battery: BatteryId) -> Refusal? {
  @refused_moves.first_where(it => it.battery == battery)?.reason
}

pub fn Review.loan_to(self, scanner: ScannerId) -> Relay? {
  @loans.first_where(it => it.job.scanner == scanner)
}

// The first leg of this loan that has a spare which it mustn't take.
pub fn Review.taking_in(self, loan: Relay) -> Leg? {
  loan.legs.first_where(leg => @spares_taken.has(leg.battery))
}

// A sheet is judged here, against the warehouse that it changes, whatever the page has shown.
pub fn record(edit site: Warehouse, proposed: Sheet, now: Now) {
  claim succeeds == is_accepted(old site, proposed, now)
  claim if fails { identical(site, old site) }
  claim if succeeds {
    proposed.is_on_board(old site, now.minute, site)
      and sheet.are_in_history(old site, proposed.returns, now.minute, site.runs)
  }

  // No picker is sent out with a battery that the board's own plan has falling short with no swap.
  claim if succeeds {
    every move in proposed.moves {
      if move.to is :in_use(loan) {
        preview.is_seen_through(preview.plan_for(site, now), move.battery, loan)
      }
    }
  }

  // Readings alone, and putting batteries away, are never refused for what they show.
  claim if proposed.is_possible(old site, now.minute) and not proposed.has_loans() { succeeds }

  after = proposed.applied_to(site, now.minute)
  if not Review(site, Diagnosis(after.runs, after.areas), proposed, now).is_allowed() {
    fail Refusal.falls_short
  }

  site = after
}

pub spec fn is_accepted(site: Warehouse, proposed: Sheet, now: Now) -> Bool {
  proposed.is_possible(site, now.minute)
    and if proposed.applied_to(site, now.minute) returns after {
      is_prudent(site, Diagnosis(after.runs, after.areas), proposed, now)
    }
}

// Whether every running loan is seen through, or else is an old one that the sheet's don't shorten.
pub spec fn is_prudent(site: Warehouse, learned: Diagnosis, proposed: Sheet, now: Now) -> Bool {
  if proposed.applied_to(site, now.minute) returns after {
    plan = planner.schedule(after, learned, now).plan
    every id, battery in after.batteries {
      if battery.place is :in_use(loan) and loan.until > now.minute {
        preview.is_seen_through(plan, id, loan)
          or (not proposed.has_move_for(id)
            and (not proposed.has_loans()
              or is_no_worse_off(site, learned, proposed, now, plan, loan.scanner)))
      }
    }
  }
}

// Whether the scanner has power in this plan for as long as it would without the sheet's loans.
spec fn is_no_worse_off(
  site: Warehouse,
  learned: Diagnosis,
  proposed: Sheet,
  now: Now,
  plan: Plan,
  scanner: ScannerId,
) -> Bool {
  if sheet.with_returns(site, proposed.returns, now.minute) returns returned {
    if proposed.without_loans(returned).applied_to(site, now.minute) returns unlent {
      plan.reach_of(scanner) >= planner.schedule(unlent, learned, now).plan.reach_of(scanner)
    }
  }
}
