// What each stage of applying a sheet leaves, for the claims on the whole to be built from.
part of sheet

spec fn has_ended(before: Warehouse, endings: [Ending], after: Warehouse) -> Bool {
  differs_only_in_batteries(before, after)
    and charging(after) == charging(before)
    and every id, battery in before.batteries {
      is_ended_by(endings, id, battery, after.batteries[id])
    }
}

spec fn has_picked_up(before: Warehouse, moves: [Move], now: Stamp, after: Warehouse) -> Bool {
  has_moved_only(before, moves, after)
    and charging(after) == charging(before) - slots_freed(before, moves)
    and every move in moves { is_at(after, move.battery, :waiting, move.charge, now) }
}

spec fn has_put_down(before: Warehouse, moves: [Move], now: Stamp, after: Warehouse) -> Bool {
  has_moved_only(before, moves, after)
    and charging(after) == charging(before) + slots_filled(moves)
    and every move in moves { is_at(after, move.battery, move.to, move.charge, now) }
}

spec fn has_moved_only(before: Warehouse, moves: [Move], after: Warehouse) -> Bool {
  differs_only_in_batteries(before, after) and every id, battery in before.batteries {
    moves.any(move => move.battery == id) or after.batteries[id] == battery
  }
}

spec fn differs_only_in_batteries(before: Warehouse, after: Warehouse) -> Bool {
  after.is_equipped_like(before)
    and after.runs == before.runs
    and after.batteries.size == before.batteries.size
}
