// The entries of a sheet's second step, as they stand while they're being changed.
import ./parts { BatteryId, Loan, Place }
import ./sheet { Ending, Move, Return, Sheet }
import ./units { Percent }

// An empty scanner. It's sent nothing if it has no battery.
pub data Row { loan: Loan, battery: BatteryId? = none, charge: Percent? = none }

// Where a battery can go if it isn't lent.
pub table Shelf | place: Place {
  charging      | :charging
  waiting       | :waiting
  ready         | :ready
  suspect       | :suspect
}

// Only a battery that's on a charger now has an `estimate`. Any other's charge has been read.
pub data Spot { key battery: BatteryId, shelf: Shelf, charge: Percent?, estimate: Percent? = none }

// A battery keeps its spot while it's on a row, so that it has somewhere to go if it's taken off.
pub data Entries { rows: List<Row>, spots: List<Spot> = [], endings: List<Ending> = [] }

pub fn Entries.lends(self, battery: BatteryId) -> Bool { @rows.any(row => row.battery == battery) }

// The batteries whose charge is missing.
pub fn Entries.unread(self) -> List<BatteryId> {
  @rows.filter(row => row.charge is none).filter_map(row => row.battery)
    + @spots.filter(it => it.charge is none and not @lends(it.battery)).map(it => it.battery)
}

// It's none while a charge is missing.
pub fn Entries.sheet(self, returns: [Return]) -> Sheet? {
  var moves = List<Move>()
  for row in @rows {
    battery = row.battery else continue
    moves.push(Move { battery, to: :in_use(row.loan), charge: try row.charge })
  }

  for spot in @spots {
    if @lends(spot.battery) { continue }
    charge = try spot.charge

    // One that's just left on its charger hasn't been read.
    if spot.shelf == :charging and spot.estimate == charge { continue }
    moves.push(Move { battery: spot.battery, to: spot.shelf.place, charge })
  }

  Sheet { returns: copy returns, endings: @endings, moves }
}
