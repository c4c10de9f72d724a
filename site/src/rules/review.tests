// Each of these is at 14:00, and a battery that comes back has 40% left unless it says otherwise.
import ./fixtures { end_of_shift, one_still_out, set_aside }
import ./parts { Place }
import ./sheet { Ending, Move, back, lend, put }
import ./units { hour }
import ./warehouse { Reading }

const two = Now { minute: 14 * hour }

fn review(site: Warehouse, proposed: Sheet) -> Review {
  returned = sheet.with_returns(site, proposed.returns, two.minute)
  Review(site, Diagnosis(returned.runs, returned.areas), proposed, two)
}

fn scanners(relays: [Relay]) -> List<ScannerId> { relays.map(it => it.job.scanner) }

fn two_back(moves: List<Move>, endings: List<Ending> = []) -> Sheet {
  Sheet { returns: [back(0), back(1)], endings, moves }
}

const both_aside: List<Move> = [put(0, :suspect), put(1, :suspect)]

test "two loans can't count on one spare, and a refused sheet changes nothing" {
  start = set_aside(end_of_shift(slots: 0), [4, 5])
  var site = copy start
  var proposed = Sheet {
    returns: [back(0), back(1), back(2)],
    moves: [lend(0, 0, charge: 40), lend(1, 1, charge: 40), put(2, :suspect)],
  }

  low = 17 * hour + 50
  expect review(site, proposed).loans.map(it => (it.legs.map(leg => leg.battery), it.reach()))
    == [([0, 3], 22 * hour), ([1], low)]
  expect record(edit site, proposed, two) fails Refusal.falls_short
  expect site == start

  proposed.moves[1] = lend(1, 1, charge: 40, until: low)
  record(edit site, proposed, two)
  expect site.runs.size == 75 and site.loan_to(1)?.until == low
}

test "a scanner that's still out holds up the loans that take its spare" {
  var site = one_still_out()
  loans: List<Move> = [lend(3, 0), lend(4, 1)]
  expect review(site, two_back(loans)).is_allowed()

  refused = review(site, two_back(loans + both_aside))
  expect refused.stranded.map(it => (it.job.scanner, it.reach())) == [(2, 17 * hour + 35)]
  expect refused.spares_taken == [3] and refused.found_short.is_empty()
  expect record(edit site, two_back(loans + both_aside), two) fails Refusal.falls_short

  ending = Ending { battery: 2, at: 17 * hour + 35 }
  expect review(site, two_back(loans + both_aside, endings: [ending])).is_allowed()
  expect review(site, two_back([lend(3, 0)] + both_aside)).is_allowed()
}

test "a scanner that would be short without the loans too is only warned of" {
  var site = set_aside(one_still_out(), [3, 4])
  expect review(site, two_back([])).found_short.is_empty()
  expect scanners(review(site, two_back(both_aside)).found_short) == [2]

  // A battery that's lent out of Suspect wouldn't have been anyone's spare.
  warned = review(site, two_back([lend(3, 0)] + both_aside))
  expect scanners(warned.found_short) == [2] and warned.is_allowed()
  record(edit site, two_back([lend(3, 0)] + both_aside), two)
}

test "a loan takes a spare if its battery would have been charged in time to be one" {
  var site = set_aside(one_still_out(slots: 1), [4])
  site.move(3, :charging, Reading { charge: 20, at: two.minute })
  brief = lend(3, 0, charge: 20, until: 15 * hour)
  expect scanners(review(site, two_back([brief] + both_aside)).stranded) == [2]

  // Once its slot is refilled, the battery that's put there is the spare.
  expect review(site, two_back([brief, put(0, :charging), put(1, :suspect)])).is_allowed()
}

test "without its loans, a sheet leaves their batteries where they are, as far as the slots allow" {
  var site = end_of_shift(slots: 2)
  for id in [3, 4] { site.move(id, :charging, Reading { charge: 100, at: 0 }) }
  proposed = two_back([lend(3, 0), lend(4, 1), lend(5, 2), lend(1, 3), put(0, :charging)])
  returned = sheet.with_returns(site, proposed.returns, two.minute)
  expect proposed.without_loans(returned).moves.map(it => it.to)
    == [Place.charging, :waiting, :ready, :waiting, :charging]
}

test "a loan is judged by the sheet's own readings" {
  site = set_aside(end_of_shift(slots: 0), [4, 5])
  died = sheet.Return { battery: 0, charge: 0, minutes_used: 6 * hour + 40 }
  expect review(site, Sheet { returns: [back(0)], moves: [lend(3, 0)] }).is_allowed()
  expect not review(site, Sheet { returns: [died], moves: [lend(3, 0)] }).is_allowed()
}
