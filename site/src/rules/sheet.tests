import ./fixtures { end_of_shift, in_scanner }
import ./units { hour }

const two = 14 * hour

pub fn back(battery: BatteryId, charge: Percent = 40) -> Return {
  Return { battery, charge, minutes_used: 8 * hour }
}

pub fn lend(
  battery: BatteryId,
  scanner: Size,
  charge: Percent = 100,
  until: Stamp = 22 * hour,
) -> Move {
  Move { battery, to: in_scanner(scanner, until: until), charge }
}

pub fn put(battery: BatteryId, to: Place, charge: Percent = 40) -> Move {
  Move { battery, to, charge }
}

fn all_back(moves: List<Move>) -> Sheet { Sheet { returns: [back(0), back(1), back(2)], moves } }

fn refusals(sheet: Sheet, site: Warehouse) -> List<Refusal?> {
  returned = with_returns(site, sheet.returns, two)
  sheet.moves.map(move => sheet.refusal_of(move, returned, two))
}

test "batteries can trade scanners, and each run is for the scanner that it came out of" {
  sheet = Sheet {
    returns: [back(0, charge: 41), back(1, charge: 42)],
    moves: [lend(1, 0, charge: 42), lend(0, 1, charge: 41)],
  }

  after = sheet.applied_to(end_of_shift(), two)
  expect after.runs[72..].map(it => (it.setup.battery, it.setup.scanner, it.charge_back, it.ended))
    == [(0, 0, 41, two), (1, 1, 42, two)]
  expect after.battery_in(0) == 1 and after.battery_in(1) == 0
  expect after.batteries[2..] == end_of_shift().batteries[2..]
}

test "a slot that's freed can be refilled, whichever move is listed first" {
  var site = end_of_shift(slots: 1)
  site.move(3, :charging, Reading { charge: 100, at: 0 })
  after = all_back([put(0, :charging), lend(3, 0)]).applied_to(site, two)
  expect after.batteries[..4].map(it => it.place) == [:charging, :waiting, :waiting, lend(3, 0).to]
  expect all_back([put(0, :charging)]).applied_to(site, two) fails Refusal.chargers_full
}

test "each move that's refused is told why, and no other is" {
  site = end_of_shift(slots: 1)
  expect refusals(all_back([lend(3, 0), lend(3, 1), lend(4, 2)]), site)
    == [:battery_taken, :battery_taken, none]
  expect refusals(all_back([put(0, :charging), put(1, :charging), put(2, :waiting)]), site)
    == [:chargers_full, :chargers_full, none]
  expect refusals(all_back([lend(3, 0), lend(4, 0), lend(5, 1, until: two), lend(0, 9)]), site)
    == [:scanner_taken, :scanner_taken, :time_passed, :unknown_part]
  expect refusals(Sheet { returns: [back(0)], moves: [lend(1, 0), lend(3, 2), lend(9, 1)] }, site)
    == [:battery_elsewhere, :scanner_taken, :battery_elsewhere]
}

test "a battery comes back once, from a scanner, with no more than it went out with" {
  var site = end_of_shift()
  site.move(3, :ready, Reading { charge: 90, at: 0 })
  expect with_returns(site, [back(0), back(0)], two) fails Refusal.battery_elsewhere
  expect with_returns(site, [back(3)], two) fails Refusal.battery_elsewhere

  site.add_scanner("S-4", 0)
  site.move(3, in_scanner(3), Reading { charge: 90, at: 0 })
  expect with_returns(site, [back(3, charge: 91)], two) fails Refusal.charge_rose
  expect with_returns(site, [back(3, charge: 90)], two) succeeds
}

test "an ending cuts short the loan that was there, and not one that the sheet makes" {
  sheet = Sheet {
    returns: [back(0)],
    endings: [Ending { battery: 0, at: 13 * hour }, Ending { battery: 1, at: 13 * hour }],
    moves: [lend(0, 0, charge: 40)],
  }

  after = sheet.applied_to(end_of_shift(), two)
  expect [0, 1, 2].map(id => after.loan_to(id)?.until) == [22 * hour, 13 * hour, two]
  expect after.runs.size == 73
}
