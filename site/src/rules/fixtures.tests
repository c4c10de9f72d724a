// Small warehouses for the tests of the rules.
import ./parts { AreaId, BatteryId, Loan, Place, Run, ScannerId, Setup }
import ./units { Stamp }
import ./warehouse { Slots, Warehouse }

// Every battery is full and ready. Area 0 is dry, area 1 is cold, and the scanners work in area 0.
pub fn stocked(batteries: Int, scanners: Int, slots: Slots = 2) -> Warehouse {
  var site = Warehouse()
  site.set_slots(slots)
  site.add_area("Dry")
  site.add_area("Freezer", is_cold: true)
  for id in 0..batteries { site.add_battery("B{id}", 100, 0) }
  for id in 0..scanners { site.add_scanner("S{id}", 0) }
  site
}

pub fn in_scanner(scanner: ScannerId, area: AreaId = 0, until: Stamp = 480) -> Place {
  :in_use(Loan { scanner, area, until })
}

// A run of five hours from a full charge, which drains this many percent an hour.
pub fn run(battery: BatteryId, scanner: ScannerId, area: AreaId, drain: Int) -> Run {
  setup = Setup { battery, scanner, area }
  Run { setup, charge_out: 100, charge_back: 100 - 5 * drain, minutes: 300, ended: 0 }
}
