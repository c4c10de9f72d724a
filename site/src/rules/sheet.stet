// A whole shift change: the batteries that come back, and where they and the others go.
import ./parts { Battery, BatteryId, Loan, Place, Run }
import ./units { Percent, Stamp }
import ./warehouse { Reading, Refusal, Warehouse }

part proofs/sheet

pub data Return { battery: BatteryId, charge: Percent, minutes_used: Stamp }

// A battery that's at the desk, or has just come back to it, goes there with this charge.
pub data Move { battery: BatteryId, to: Place, charge: Percent }

// A battery that stays in its scanner is to be back by this time.
pub data Ending { battery: BatteryId, at: Stamp }

// Nothing here has a time of its own, since it all happens in the minute when it's recorded.
pub data Sheet { returns: List<Return>, endings: List<Ending> = [], moves: List<Move> = [] }

pub data RefusedMove { battery: BatteryId, reason: Refusal }

pub fn Move.loan(self) -> Loan? {
  if @to is :in_use(loan) { loan } else { none }
}

pub fn Return.refusal(self, site: Warehouse) -> Refusal? {
  battery = site.batteries.get(@battery) else return :battery_elsewhere
  if battery.place is not :in_use(_) { return :battery_elsewhere }
  if @charge > battery.charge { :charge_rose } else { none }
}

// The warehouse once these batteries have been read, and are waiting to be sent somewhere.
pub fn with_returns(site: Warehouse, read_in: [Return], now: Stamp) -> Warehouse {
  claim succeeds == can_come_back(site, read_in)
  claim if succeeds {
    are_back(site, read_in, now, result) and are_in_history(site, read_in, now, result.runs)
  }

  var after = copy site
  for at, back in read_in {
    invariant can_come_back(site, read_in[..at])
    invariant are_back(site, read_in[..at], now, after)
    invariant are_in_history(site, read_in[..at], now, after.runs)

    if back.refusal(after) is some(reason) { fail reason }
    reading = Reading { charge: back.charge, at: now, minutes_used: back.minutes_used }
    after.move(back.battery, :waiting, reading)
  }

  after
}

// Each is out, is read once, and hasn't gained charge.
pub spec fn can_come_back(site: Warehouse, read_in: [Return]) -> Bool {
  (every back in read_in {
    site.batteries.get(back.battery) is some(battery)
      and battery.place is :in_use(_)
      and back.charge <= battery.charge
  })
    and every i, a in read_in {
      every j, b in read_in { i == j or a.battery != b.battery }
    }
}

spec fn are_back(site: Warehouse, read_in: [Return], now: Stamp, after: Warehouse) -> Bool {
  after.is_equipped_like(site)
    and after.batteries.size == site.batteries.size
    and (every back in read_in { is_at(after, back.battery, :waiting, back.charge, now) })
    and every id, battery in site.batteries {
      read_in.any(back => back.battery == id) or after.batteries[id] == battery
    }
}

// The history gains one run for each, in the scanner that it came out of, and only loses its oldest
// once it's full.
pub spec fn are_in_history(site: Warehouse, read_in: [Return], now: Stamp, runs: [Run]) -> Bool {
  dropped = site.runs.size + read_in.size - runs.size
  (dropped == 0 or (dropped > 0 and runs.size >= warehouse.max_runs)) and every i, run in runs {
    at = i + dropped - site.runs.size
    if at < 0 { site.runs[i + dropped] == run } else { run_of(site, read_in[at], now) == run }
  }
}

spec fn run_of(site: Warehouse, back: Return, now: Stamp) -> Run? {
  battery = try site.batteries.get(back.battery)
  reading = Reading { charge: back.charge, at: now, minutes_used: back.minutes_used }
  warehouse.run_of(back.battery, battery, try battery.loan(), reading)
}

spec fn is_at(site: Warehouse, id: BatteryId, place: Place, charge: Percent, now: Stamp) -> Bool {
  site.batteries.get(id) is some(it)
    and it.place == place
    and it.charge == charge
    and it.since == now
}

// The moves that can't be made along with the rest, on the board that has the sheet's returns.
pub fn Sheet.refused_moves(self, returned: Warehouse, now: Stamp) -> List<RefusedMove> {
  claim result.is_empty() == can_be_made(returned, @moves, now)

  prove every i, move in @moves {
    if can_be_made(returned, @moves, now) { @refusal_of(move, returned, now) is none }
  } by {
    if can_be_made(returned, @moves, now) {
      count_differs_at(@moves, i, it => it.battery == move.battery, _ => false)
      if move.loan() is some(loan) {
        count_differs_at(@moves, i, it => it.loan()?.scanner == loan.scanner, _ => false)
      }
    }
  }

  @moves.filter_map(move => RefusedMove {
    battery: move.battery,
    reason: try @refusal_of(move, returned, now),
  })
}

fn Sheet.refusal_of(self, move: Move, returned: Warehouse, now: Stamp) -> Refusal? {
  battery = returned.batteries.get(move.battery) else return :battery_elsewhere
  if battery.place is :in_use(_) | :retired { return :battery_elsewhere }
  if @moves.count(it => it.battery == move.battery) > 1 { return :battery_taken }
  if move.to is :charging and @slots_left(returned) < 0 { return :chargers_full }

  loan = try move.loan()
  if loan.scanner >= returned.scanners.size or loan.area >= returned.areas.size {
    return :unknown_part
  }

  is_shared = @moves.count(it => it.loan()?.scanner == loan.scanner) > 1
  if is_shared or returned.battery_in(loan.scanner) is not none { return :scanner_taken }
  if loan.until <= now { :time_passed } else { none }
}

// It's below zero if the moves would overfill the chargers.
fn Sheet.slots_left(self, returned: Warehouse) -> Int {
  freed = @moves.count(it => returned.batteries.get(it.battery)?.place == Place.charging)
  returned.free_slots() + freed - @moves.count(it => it.to is :charging)
}

// The warehouse after the whole sheet. It's a copy, so one that's refused isn't left half done.
pub fn Sheet.applied_to(self, site: Warehouse, now: Stamp) -> Warehouse {
  claim if succeeds {
    @is_on_board(site, now, result) and are_in_history(site, @returns, now, result.runs)
  }

  claim if succeeds { result.runs == with_returns(site, @returns, now).runs }
  claim succeeds == @is_possible(site, now)

  var after = with_returns(site, @returns, now)
  if @refused_moves(after, now).first() is some(refused) { fail refused.reason }
  if @endings.any(it => it.battery >= after.batteries.size) { fail Refusal.battery_elsewhere }
  end_loans(edit after, @endings)

  // They're all picked up before any is put down, so a slot that's freed can be refilled.
  pick_up(edit after, @moves, now)
  put_down(edit after, @moves, now)
  after
}

fn end_loans(edit site: Warehouse, endings: [Ending]) {
  proved require every ending in endings { ending.battery < site.batteries.size }
  claim has_ended(old site, endings, site)

  for at, ending in endings {
    invariant has_ended(old site, endings[..at], site)

    site.end_loan(ending.battery, ending.at)
  }
}

fn pick_up(edit site: Warehouse, moves: [Move], now: Stamp) {
  proved require are_at_the_desk(site, moves)
  claim never fails
  claim has_picked_up(old site, moves, now, site)

  for at, move in moves {
    invariant has_picked_up(old site, moves[..at], now, site)

    site.move(move.battery, :waiting, Reading { charge: move.charge, at: now })
  }
}

fn put_down(edit site: Warehouse, moves: [Move], now: Stamp) {
  proved require are_at_the_desk(site, moves) and have_empty_scanners(site, moves)
  proved require every move in moves { site.batteries[move.battery].place is :waiting }
  proved require charging(site) + slots_filled(moves) <= site.slots
  claim never fails
  claim has_put_down(old site, moves, now, site)

  for at, move in moves {
    invariant has_put_down(old site, moves[..at], now, site)

    site.move(move.battery, move.to, Reading { charge: move.charge, at: now })
  }
}

// All that a sheet can be refused for, apart from what the plan makes of it.
pub spec fn Sheet.is_possible(self, site: Warehouse, now: Stamp) -> Bool {
  can_come_back(site, @returns)
    and (if with_returns(site, @returns, now) returns returned {
      can_be_made(returned, @moves, now)
    })
    and every ending in @endings { ending.battery < site.batteries.size }
}

pub spec fn can_be_made(site: Warehouse, moves: [Move], now: Stamp) -> Bool {
  are_at_the_desk(site, moves)
    and have_empty_scanners(site, moves)
    and charging(site) - slots_freed(site, moves) + slots_filled(moves) <= site.slots
    and every move in moves {
      if move.to is :in_use(loan) { loan.until > now }
    }
}

// Each move has a battery of its own, which isn't out or retired.
spec fn are_at_the_desk(site: Warehouse, moves: [Move]) -> Bool {
  (every move in moves {
    site.batteries.get(move.battery) is some(battery)
      and battery.place is not (:in_use(_) | :retired)
  })
    and every i, a in moves {
      every j, b in moves { i == j or a.battery != b.battery }
    }
}

// Each loan has a scanner of its own, which is empty, and an area that exists.
spec fn have_empty_scanners(site: Warehouse, moves: [Move]) -> Bool {
  every i, move in moves {
    if move.to is :in_use(loan) {
      loan.scanner < site.scanners.size
        and loan.area < site.areas.size
        and (every battery in site.batteries { not battery.is_in(loan.scanner) })
        and every j, other in moves { i == j or other.loan()?.scanner != loan.scanner }
    }
  }
}

spec fn charging(site: Warehouse) -> Int { site.batteries.count(it => it.place is :charging) }

spec fn slots_freed(site: Warehouse, moves: [Move]) -> Int {
  moves.count(it => site.batteries.get(it.battery)?.place == Place.charging)
}

spec fn slots_filled(moves: [Move]) -> Int { moves.count(it => it.to is :charging) }

// Every battery is where the sheet sends it, with its own charge. One that came back and is sent
// nowhere is waiting. Any other is as it was, except that the sheet may end its loan sooner.
pub spec fn Sheet.is_on_board(self, before: Warehouse, now: Stamp, after: Warehouse) -> Bool {
  after.is_equipped_like(before)
    and after.batteries.size == before.batteries.size
    and (every move in @moves { is_at(after, move.battery, move.to, move.charge, now) })
    and (every back in @returns {
      @has_move_for(back.battery) or is_at(after, back.battery, :waiting, back.charge, now)
    })
    and every id, battery in before.batteries {
      @has_move_for(id)
        or @returns.any(back => back.battery == id)
        or is_ended_by(@endings, id, battery, after.batteries[id])
    }
}

pub fn Sheet.has_loans(self) -> Bool { @moves.any(move => move.to is :in_use(_)) }

pub fn Sheet.has_move_for(self, battery: BatteryId) -> Bool {
  @moves.any(move => move.battery == battery)
}

spec fn is_ended_by(endings: [Ending], id: BatteryId, before: Battery, after: Battery) -> Bool {
  :in_use(loan) = before.place else return after == before
  :in_use(left) = after.place else return false
  after == Battery { ..before, place: :in_use(Loan { ..loan, until: left.until }) }
    and left.until <= loan.until
    and (left.until == loan.until or endings.has(Ending { battery: id, at: left.until }))
    and every ending in endings { ending.battery != id or left.until <= ending.at }
}

// The same sheet, but with each battery that it lends left where it is. One that's on a charger
// waits instead, if the sheet has given its slot to another.
pub fn Sheet.without_loans(self, returned: Warehouse) -> Sheet {
  require @moves.all(move => move.battery < returned.batteries.size)
  claim result.returns == @returns and result.endings == @endings
  claim are_without_loans(returned, @moves, result.moves)
  claim every now: Stamp {
    if can_be_made(returned, @moves, now) { can_be_made(returned, result.moves, now) }
  }

  var moves = List<Move>(), slots_left = @slots_left(returned)
  for at, move in @moves {
    invariant are_without_loans(returned, @moves[..at], moves)
    invariant slots_freed(returned, moves) == slots_freed(returned, @moves[..at])
    invariant slots_left == @slots_left(returned) + slots_filled(@moves[..at]) - slots_filled(moves)
    invariant slots_left >= 0 or @slots_left(returned) < 0

    if move.to is not :in_use(_) {
      moves.push(move)
      continue
    }

    place = returned.batteries[move.battery].place
    to: Place = if place is :charging and slots_left <= 0 { :waiting } else { place }
    if to is :charging { slots_left -= 1 }
    moves.push(Move { ..move, to })
  }

  Sheet { ..self, moves }
}

spec fn are_without_loans(site: Warehouse, moves: [Move], unlent: [Move]) -> Bool {
  unlent.size == moves.size and every i, move in moves {
    if move.to is not :in_use(_) {
      unlent[i] == move
    } else {
      site.batteries.get(move.battery) is some(battery)
        and (unlent[i] == Move { ..move, to: battery.place }
          or (battery.place is :charging and unlent[i] == Move { ..move, to: :waiting }))
    }
  }
}
