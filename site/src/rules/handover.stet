// One visit to the desk, which may be a swap: one battery comes out of a scanner as another goes
// in.
import ./parts { Battery, BatteryId, Place, Run }
import ./warehouse { Reading, Warehouse }

// `outgoing` is the reading of the battery that this one displaces, if there is one.
pub data Handover { battery: BatteryId, to: Place, reading: Reading, outgoing: Reading? = none }

// The other battery that's in the scanner where this one is going.
pub fn displaced(site: Warehouse, battery: BatteryId, to: Place) -> BatteryId? {
  claim if result is some(id) { id < site.batteries.size }
  claim every id, other in site.batteries {
    (result == id) == (id != battery and to is :in_use(loan) and other.is_in(loan.scanner))
  }

  :in_use(loan) = to else return none
  holder = try site.battery_in(loan.scanner)
  if holder == battery { none } else { holder }
}

// The warehouse after the handover. It's a copy, so a swap that's refused isn't left half done.
pub fn Handover.applied_to(self, site: Warehouse) -> Warehouse {
  require @battery < site.batteries.size
  claim succeeds == @is_possible(site)
  claim if succeeds { @is_on_board(site, result) and @is_in_history(site, result) }

  var after = copy site
  if displaced(site, @battery, @to) is some(holder) and @outgoing is some(reading) {
    after.move(holder, :waiting, reading)
  }

  after.move(@battery, @to, @reading)
  after
}

// The history stops growing once it's full, so its size doesn't tell how many runs are new.
pub fn Handover.runs_added(self, before: Warehouse, after: Warehouse) -> List<Run> {
  was_out = before.batteries[@battery].place is :in_use(_)
  count = [was_out, displaced(before, @battery, @to) is not none].count(it => it)
  copy after.runs[after.runs.size - count..]
}

// A swap needs a reading of the battery that comes out, and neither can have gained charge in a
// scanner.
pub spec fn Handover.is_possible(self, site: Warehouse) -> Bool {
  require @battery < site.batteries.size

  holder = displaced(site, @battery, @to) else return site.can_move(@battery, @to, @reading)
  :in_use(loan) = @to else return false
  incoming = site.batteries[@battery]
  @outgoing is some(reading)
    and reading.charge <= site.batteries[holder].charge
    and (incoming.place is not :in_use(_) or @reading.charge <= incoming.charge)
    and loan.area < site.areas.size
}

// The battery is where it was sent, and any that it displaced is waiting for a charger. Each has
// its own reading, and no other battery is touched.
pub spec fn Handover.is_on_board(self, before: Warehouse, after: Warehouse) -> Bool {
  require @battery < before.batteries.size

  holder = displaced(before, @battery, @to)
  after.is_equipped_like(before)
    and after.batteries.size == before.batteries.size
    and every id, battery in before.batteries {
      if id == @battery {
        after.batteries[id] == moved(battery, @to, @reading)
      } else if holder == id {
        @outgoing is some(reading) and after.batteries[id] == moved(battery, :waiting, reading)
      } else {
        after.batteries[id] == battery
      }
    }
}

// The history gains a run for each battery that left a scanner, and only loses any once it's full.
pub spec fn Handover.is_in_history(self, before: Warehouse, after: Warehouse) -> Bool {
  require @battery < before.batteries.size

  outgoing_run = match (displaced(before, @battery, @to), @outgoing) {
    (some(holder), some(reading)) => runs_ended(before, holder, reading)
    else => []
  }

  ended = outgoing_run + runs_ended(before, @battery, @reading)
  after.runs.ends_with(ended)
    and (after.runs == before.runs + ended or before.runs.size + ended.size > warehouse.max_runs)
}

spec fn moved(battery: Battery, place: Place, reading: Reading) -> Battery {
  Battery { name: battery.name, place, charge: reading.charge, since: reading.at }
}

spec fn runs_ended(site: Warehouse, id: BatteryId, reading: Reading) -> [Run] {
  require id < site.batteries.size

  battery = site.batteries[id]
  if battery.place is :in_use(loan) { [warehouse.run_of(id, battery, loan, reading)] } else { [] }
}
