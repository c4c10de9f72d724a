// One visit to the desk, which may be a swap: one battery comes out of a scanner as another goes
// in.
import ./parts { BatteryId, Place }
import ./warehouse { Reading, Warehouse }

// `outgoing` is the reading of the battery that this one displaces, if there is one.
pub data Handover { battery: BatteryId, to: Place, reading: Reading, outgoing: Reading? = none }

// The other battery that's in the scanner where this one is going.
pub fn displaced(site: Warehouse, battery: BatteryId, to: Place) -> BatteryId? {
  :in_use(loan) = to else return none
  holder = try site.battery_in(loan.scanner)
  if holder == battery { none } else { holder }
}

// The warehouse after the handover. It's a copy, so a swap that's refused isn't left half done.
pub fn Handover.applied_to(self, site: Warehouse) -> Warehouse {
  var after = copy site
  if displaced(site, @battery, @to) is some(holder) and @outgoing is some(reading) {
    after.move(holder, :waiting, reading)
  }

  after.move(@battery, @to, @reading)
  after
}
