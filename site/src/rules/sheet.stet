// A whole shift change: the batteries that come back, and where they and the others go.
import ./parts { Battery, BatteryId, Loan, Place, Run }
import ./units { Percent, Stamp }
import ./warehouse { Reading, Refusal, Warehouse }

pub data Return { battery: BatteryId, charge: Percent, minutes_used: Stamp }

// A battery that's at the desk, or has just come back to it, goes there with this charge.
pub data Move { battery: BatteryId, to: Place, charge: Percent }

// A battery that stays in its scanner is to be back by this time.
pub data Ending { battery: BatteryId, at: Stamp }

// Nothing here has a time of its own, since it all happens in the minute when it's recorded.
pub data Sheet { returns: List<Return>, endings: List<Ending> = [], moves: List<Move> = [] }

pub fn Move.loan(self) -> Loan? {
  if @to is :in_use(loan) { loan } else { none }
}

pub fn Return.fault(self, site: Warehouse) -> Refusal? {
  battery = site.batteries.get(@battery) else return :battery_elsewhere
  if battery.place is not :in_use(_) { return :battery_elsewhere }
  if @charge > battery.charge { :charge_rose } else { none }
}

// The warehouse once these batteries have been read, and are waiting to be sent somewhere.
pub fn with_returns(site: Warehouse, returns: [Return], now: Stamp) -> Warehouse {
  var after = copy site
  for back in returns {
    if back.fault(after) is some(reason) { fail reason }
    reading = Reading { charge: back.charge, at: now, minutes_used: back.minutes_used }
    after.move(back.battery, :waiting, reading)
  }

  after
}

// Why one of the sheet's moves can't be made along with the rest, on the board that has its
// returns.
pub fn Sheet.fault_in(self, move: Move, returned: Warehouse, now: Stamp) -> Refusal? {
  battery = returned.batteries.get(move.battery) else return :battery_elsewhere
  if battery.place is :in_use(_) | :retired { return :battery_elsewhere }
  if @moves.count(it => it.battery == move.battery) > 1 { return :battery_taken }
  if move.to is :charging and @slots_left(returned) < 0 { return :chargers_full }

  loan = try move.loan()
  if loan.scanner >= returned.scanners.size or loan.area >= returned.areas.size {
    return :unknown_part
  }

  is_shared = @moves.count(it => it.loan()?.scanner == loan.scanner) > 1
  if is_shared or returned.battery_in(loan.scanner) is not none { return :scanner_taken }
  if loan.until <= now { :time_passed } else { none }
}

// It's below zero if the moves would overfill the chargers.
fn Sheet.slots_left(self, returned: Warehouse) -> Int {
  freed = @moves.count(it => returned.batteries.get(it.battery)?.place == Place.charging)
  returned.free_slots() + freed - @moves.count(it => it.to is :charging)
}

// The warehouse after the whole sheet. It's a copy, so one that's refused isn't left half done.
pub fn Sheet.applied_to(self, site: Warehouse, now: Stamp) -> Warehouse {
  var after = with_returns(site, @returns, now)
  for move in @moves {
    if @fault_in(move, after, now) is some(reason) { fail reason }
  }

  for ending in @endings {
    if ending.battery >= after.batteries.size { fail Refusal.battery_elsewhere }
    after.end_loan(ending.battery, ending.at)
  }

  // They're all picked up before any is put down, so a slot that's freed can be refilled.
  for move in @moves {
    after.move(move.battery, :waiting, Reading { charge: move.charge, at: now })
  }

  for move in @moves {
    after.move(move.battery, move.to, Reading { charge: move.charge, at: now })
  }

  after
}

// The same sheet, but with each battery that it lends left where it is. One that's on a charger
// waits instead, if the sheet has given its slot to another.
pub fn Sheet.without_loans(self, returned: Warehouse) -> Sheet {
  require @moves.all(move => move.battery < returned.batteries.size)

  var moves = List<Move>(), slots_left = @slots_left(returned)
  for move in @moves {
    if move.to is not :in_use(_) {
      moves.push(move)
      continue
    }

    place = returned.batteries[move.battery].place
    to: Place = if place is :charging and slots_left <= 0 { :waiting } else { place }
    if to is :charging { slots_left -= 1 }
    moves.push(Move { ..move, to })
  }

  Sheet { ..self, moves }
}
