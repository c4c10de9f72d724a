// Fills in a sheet's second step from the plan, so that it can be recorded as it is.
import ./diagnosis { Diagnosis }
import ./forecast
import ./going_out { Entries, Row, Shelf, Spot }
import ./jobs
import ./parts { BatteryId, Loan, ScannerId }
import ./planner
import ./preview { FastRun }
import ./review { Review, is_accepted }
import ./rota { Now, Shift }
import ./sheet { Return, Sheet }
import ./units { Minute }
import ./warehouse { Warehouse }

// Why the plan's loan of this battery would have been refused.
pub type Reason = falls_short | takes_a_spare | is_still_out
pub data Cut { battery: BatteryId, reason: Reason }

// `learned` is the diagnosis with the returns in. The `cuts` are the loans that came shortened or
// were left out.
pub data Filled {
  returns: List<Return>,
  learned: Diagnosis,
  fast_runs: List<FastRun>,
  shift: Shift?,
  entries: Entries,
  cuts: Map<ScannerId, Cut>,
}

pub fn fill(site: Warehouse, returns: [Return], now: Now) -> Filled {
  // It's never refused, if it's recorded unchanged in this minute.
  claim if succeeds {
    result.entries.sheet(result.returns) is some(filled) and is_accepted(site, filled, now)
  }

  returned = sheet.with_returns(site, returns, now.minute)
  learned = Diagnosis(returned.runs, returned.areas)
  shift = site.settings.rota.current_shift(Now { ..now, minute: now.minute + jobs.changeover })
  var lending = Lending { shift: shift else Shift { from: now.minute, until: now.minute } }
  if shift is not none { lending.follow_plan(returned, learned, now) }

  // The plan's loans start with the shift, and each has its own spares. These start now, and are
  // planned afresh, so some may have to give way.
  loop {
    entries = Entries {
      rows: lending.rows,
      spots: spots(site, learned, returns, lending.rows, now),
    }

    review = Review(site, learned, as_sheet(entries, returns), now)
    if review.is_allowed() {
      runs = returned.runs[returned.runs.size - min(returns.size, returned.runs.size)..]
      fast_runs = runs.filter_map(run => preview.as_fast(run, learned))
      return Filled {
        returns: copy returns,
        learned,
        fast_runs,
        shift,
        entries,
        cuts: lending.cuts,
      }
    }

    if not review.refused_moves.is_empty() { panic("the plan's places aren't refused") }
    lending.give_way(review, now.minute)
  }
}

fn as_sheet(entries: Entries, returns: [Return]) -> Sheet {
  entries.sheet(returns) else panic("every charge is filled in")
}

type Lending { shift: Shift, rows: List<Row> = [], cuts: Map<ScannerId, Cut> = Map() }

// Each working scanner that's empty gets the first battery that the plan has for it in the shift.
fn Lending.follow_plan(edit self, returned: Warehouse, learned: Diagnosis, now: Now) {
  for relay in planner.schedule(returned, learned, now).plan
      .during(@shift)
      .sorted_by(it => it.job.scanner) {
    if returned.battery_in(relay.job.scanner) is not none { continue }
    var row = Row { loan: relay.job.loan() }
    if relay.legs.first()?.battery is some(battery) {
      if returned.batteries[battery].place is :in_use(_) {
        @cuts[relay.job.scanner] = Cut { battery, reason: :is_still_out }
      } else {
        row.battery = battery
        row.charge = forecast.charge_now(returned, learned, battery, now.minute)
      }
    }

    @rows.push(row)
  }
}

// Each call shortens a loan or leaves one out, and a sheet with no loans is allowed. Spares are
// given back first, one loan at a time, since that may be all that the other loans need.
fn Lending.give_way(edit self, review: Review, now: Minute) {
  for loan in reverse review.loans {
    leg = review.taking_in(loan) else continue
    @cut(loan.job.scanner, leg.from, :takes_a_spare, now)
    return
  }

  for loan in review.loans {
    if not loan.is_complete() { @cut(loan.job.scanner, loan.reach(), :falls_short, now) }
  }
}

// A loan that would have none of the shift is left out.
fn Lending.cut(edit self, scanner: ScannerId, until: Minute, reason: Reason, now: Minute) {
  at = @rows.find_where(it => it.loan.scanner == scanner) else panic("each loan has a row")
  edit row = @rows[at]
  @cuts[scanner] = Cut { battery: row.battery else panic("it's lent"), reason }
  if until > max(now, @shift.from) {
    row.loan.until = until
  } else {
    row = Row { loan: Loan { ..row.loan, until: @shift.until } }
  }
}

// The places that the plan gives the other batteries, once these rows have gone out.
fn spots(
  site: Warehouse,
  learned: Diagnosis,
  returns: [Return],
  rows: [Row],
  now: Now,
) -> List<Spot> {
  var lent = as_sheet(Entries { rows: copy rows }, returns).applied_to(site, now.minute)

  // Nothing else is going out, so no battery should miss its turn on a charger for an empty
  // scanner.
  for id in 0..lent.scanners.size {
    if lent.battery_in(id) is none { lent.set_duty(id, :spare) }
  }

  turns = planner.schedule(lent, learned, now).chargers.bookings()
  var found = List<Spot>()
  for id, battery in site.batteries {
    has_turn = turns.any(turn => turn.battery == id and turn.from <= now.minute < turn.until)
    is_lent = rows.any(row => row.battery == id)
    if returns.first_where(it => it.battery == id) is some(back) {
      idle: Shelf = if back.charge == 100 { :ready } else { :waiting }
      found.push(Spot {
        battery: id,
        shelf: if has_turn { :charging } else { idle },
        charge: back.charge,
      })
    } else if battery.place is :charging {
      estimate = forecast.charge_now(site, learned, id, now.minute)
      if is_lent or estimate == 100 {
        found.push(Spot {
          battery: id,
          shelf: if is_lent { :charging } else { :ready },
          charge: estimate,
          estimate,
        })
      }
    } else if has_turn and battery.place is :waiting | :ready {
      found.push(Spot { battery: id, shelf: :charging, charge: battery.charge })
    }
  }

  found
}
