// Which column of the board each battery's card is in.
import ./parts { BatteryId, Place }
import ./warehouse { Warehouse }

pub type Column = charging | waiting | ready | in_use | suspect

pub table column_of(place: Place) -> Column? {
  :charging  => :charging
  :waiting   => :waiting
  :ready     => :ready
  :in_use(_) => :in_use
  :suspect   => :suspect
  :retired   => none
}

// The cards in a column, in the order that the batteries were added.
pub fn cards_in(site: Warehouse, column: Column) -> List<BatteryId> {
  claim every id, battery in site.batteries {
    result.has(id) == (column_of(battery.place) == column)
  }

  claim every i in 1..result.size { result[i - 1] < result[i] }
  claim if column == :charging { result.size <= site.slots }

  var ids = List<BatteryId>()
  for id, battery in site.batteries {
    invariant if column == :charging {
      ids.size == site.batteries[..id].count(it => it.place is :charging)
    }

    if column_of(battery.place) == column { ids.push(id) }
  }

  ids
}

pub proof fn a_battery_is_in_one_column(site: Warehouse, id: BatteryId, a: Column, b: Column) {
  require id < site.batteries.size
  claim if cards_in(site, a).has(id) and cards_in(site, b).has(id) { a == b }
  claim site.batteries[id].place is :retired
    or any column: Column { cards_in(site, column).has(id) }
}
