// Everything that's saved about a warehouse. Its fields change only through the methods here, so
// no handler can put a battery in two places or overfill the chargers.
import json { Json }
import unicode
import ./parts {
  Area, AreaId, Battery, BatteryId, Duty, Loan, Part, Place, Run, Scanner, ScannerId, Setup,
}
import ./rota { Rota }
import ./units { Percent, Stamp }

// The oldest runs are forgotten, so that the history always fits in a browser's storage.
pub const max_runs = 5000

pub type Slots = Int where 0 <= it <= 200, "Enter from 0 to 200 slots."

pub type ChargeMinutes = Int where 10 <= it <= 1440, "Enter from 10 to 1440 minutes."
pub type Reserve = Int where 0 <= it <= 50, "Enter a reserve from 0 to 50."

pub data Settings is Json {
  rota: Rota = Rota {},
  // How long a charger takes to fill an empty battery.
  charge_minutes: ChargeMinutes = 180,
  // The plan has a battery swapped before its charge drops below this.
  reserve: Reserve = 10,
}

pub type Refusal =
  | chargers_full
  | scanner_taken
  | battery_taken
  | battery_elsewhere
  | slots_in_use
  | charge_rose
  | name_blank
  | name_taken
  | scanner_is_out
  | repair_with_battery
  | unknown_part
  | time_passed
  | falls_short
  | out_of_date

pub type Warehouse {
  pub readonly batteries: List<Battery> = [],
  pub readonly scanners: List<Scanner> = [],
  pub readonly areas: List<Area> = [],
  pub readonly runs: List<Run> = [],
  // The setups that the plan is to try, until each has had a run.
  pub readonly trials: List<Setup> = [],
  pub readonly slots: Slots = 4,
  pub settings: Settings = Settings {},
}
  // Charging never exceeds the slots.
  claim @batteries.count(battery => battery.place is :charging) <= @slots
  // A scanner never holds two batteries.
  // allow(slow-guard): A warehouse has at most some hundreds of batteries.
  claim every i, a in @batteries {
    every j, b in @batteries { i == j or not share_a_scanner(a, b) }
  }
  // Every id stands for something.
  claim every battery in @batteries {
    if battery.place is :in_use(loan) { loan.scanner < @scanners.size and loan.area < @areas.size }
  }
  claim every scanner in @scanners { scanner.area < @areas.size }
  claim every run in @runs {
    is_within(run.setup, @batteries.size, @scanners.size, @areas.size)
  }
  claim every setup in @trials {
    is_within(setup, @batteries.size, @scanners.size, @areas.size)
  }

pub Warehouse is Json

fn share_a_scanner(a: Battery, b: Battery) -> Bool {
  a.place is :in_use(loan) and b.is_in(loan.scanner)
}

fn is_within(setup: Setup, batteries: Size, scanners: Size, areas: Size) -> Bool {
  setup.battery < batteries and setup.scanner < scanners and setup.area < areas
}

pub fn Warehouse.new() -> Warehouse { Warehouse {} }

// Setting up adds an area, and none is ever removed.
pub fn Warehouse.is_set_up(self) -> Bool { not @areas.is_empty() }

pub fn Warehouse.parts(self) -> List<Part> {
  List.filled_by(@batteries.size, id => Part.battery(id))
    + List.filled_by(@scanners.size, id => Part.scanner(id))
    + List.filled_by(@areas.size, id => Part.area(id))
}

pub fn Warehouse.name_of(self, part: Part) -> Text {
  match part {
    :battery(id) => @batteries[id].name
    :scanner(id) => @scanners[id].name
    :area(id) => @areas[id].name
    :former(id, _) => "{@scanners[id].name} (before repair)"
  }
}

pub fn Warehouse.is_retired(self, part: Part) -> Bool {
  match part {
    :battery(id) => @batteries[id].place is :retired
    :scanner(id) | :former(id, _) => @scanners[id].duty is :retired
    :area(_) => false
  }
}

pub fn Warehouse.free_slots(self) -> Int {
  @slots - @batteries.count(battery => battery.place is :charging)
}

pub fn Warehouse.battery_in(self, scanner: ScannerId) -> BatteryId? {
  @batteries.find_where(battery => battery.is_in(scanner))
}

pub fn Warehouse.loan_to(self, scanner: ScannerId) -> Loan? {
  @batteries[try @battery_in(scanner)].loan()
}

// What's noted as a battery changes hands. `minutes_used` matters only if it's leaving a scanner,
// and can be less than the time that it was out, as when it died early.
pub data Reading { charge: Percent, at: Stamp, minutes_used: Stamp = 0 }

// A move is refused only for a gain in charge, full chargers, or a scanner that's taken or unknown.
pub spec fn Warehouse.can_move(self, id: BatteryId, to: Place, reading: Reading) -> Bool {
  require id < @batteries.size

  battery = @batteries[id]
  has_room = match to {
    :charging =>
      battery.place is :charging or @batteries.count(it => it.place is :charging) < @slots
    :in_use(loan) => loan.scanner < @scanners.size
      and loan.area < @areas.size
      and every other, it in @batteries { other == id or not it.is_in(loan.scanner) }
    else => true
  }

  has_room and (battery.place is not :in_use(_) or reading.charge <= battery.charge)
}

// The run that ends with this reading.
pub spec fn run_of(id: BatteryId, battery: Battery, loan: Loan, reading: Reading) -> Run {
  Run {
    setup: Setup { battery: id, scanner: loan.scanner, area: loan.area },
    charge_out: battery.charge,
    charge_back: reading.charge,
    minutes: reading.minutes_used,
    ended: reading.at,
  }
}

pub spec fn Warehouse.is_equipped_like(self, other: Warehouse) -> Bool {
  @scanners == other.scanners
    and @areas == other.areas
    and @slots == other.slots
    and @settings == other.settings
}

// Moves one battery. If it's leaving a scanner, that run goes into the history.
pub fn Warehouse.move(edit self, id: BatteryId, to: Place, reading: Reading) {
  require id < @batteries.size
  spec before = old @batteries[id]
  claim if fails { identical(self, old self) }
  claim @batteries.size == old @batteries.size
  claim every other, battery in old @batteries { other == id or @batteries[other] == battery }
  claim if succeeds {
    @batteries[id] == Battery { ..before, place: to, charge: reading.charge, since: reading.at }
  }

  claim succeeds == (old self).can_move(id, to, reading)

  // The history gains the run that has just ended, if there is one, and loses only its oldest.
  claim if succeeds and before.place is :in_use(loan) {
    @runs
      == (old @runs)[(if old @runs.size >= max_runs { 1 } else { 0 })..]
        + [run_of(id, before, loan, reading)]
  }

  claim if before.place is not :in_use(_) { @runs == old @runs }
  claim @is_equipped_like(old self)

  battery = copy @batteries[id]
  if to is :charging and battery.place is not :charging and @free_slots() == 0 {
    fail Refusal.chargers_full
  }

  if to is :in_use(loan) {
    if loan.scanner >= @scanners.size or loan.area >= @areas.size { fail Refusal.unknown_part }
    if @battery_in(loan.scanner) is some(holder) and holder != id { fail Refusal.scanner_taken }
  }

  if battery.place is :in_use(loan) {
    if reading.charge > battery.charge { fail Refusal.charge_rose }
    @trials.retain(setup => setup != loan.setup(id))
    if @runs.size >= max_runs { _ = @runs.remove(0) }
    @runs.push(Run {
      setup: loan.setup(id),
      charge_out: battery.charge,
      charge_back: reading.charge,
      minutes: reading.minutes_used,
      ended: reading.at,
    })
  }

  @batteries[id] = Battery { ..battery, place: to, charge: reading.charge, since: reading.at }
}

// Has a battery that's out come back sooner. It needs no reading, since it stays where it is.
pub fn Warehouse.end_loan(edit self, id: BatteryId, at: Stamp) {
  require id < @batteries.size
  spec before = old @batteries[id]
  claim @batteries.size == old @batteries.size and @runs == old @runs
  claim @is_equipped_like(old self)
  claim every other, battery in old @batteries { other == id or @batteries[other] == battery }
  claim @batteries[id]
    == if before.place is :in_use(loan) and at < loan.until {
      Battery { ..before, place: :in_use(Loan { ..loan, until: at }) }
    } else {
      before
    }

  loan = @batteries[id].loan() else return
  @batteries[id].place = :in_use(Loan { ..loan, until: min(loan.until, at) })
}

pub fn Warehouse.delete_run(edit self, run: Run) {
  if @runs.find(run) is some(index) { _ = @runs.remove(index) }
}

pub fn Warehouse.set_trials(edit self, setups: [Setup]) {
  @trials = setups.filter(setup => is_within(setup, @batteries.size, @scanners.size, @areas.size))
}

pub fn Warehouse.set_slots(edit self, slots: Slots) {
  if slots < @slots - @free_slots() { fail Refusal.slots_in_use }
  @slots = slots
}

// A new battery goes to Ready if it's full, and otherwise waits for a charger.
pub fn Warehouse.add_battery(edit self, name: Str, charge: Percent, now: Stamp) {
  place: Place = if charge == 100 { :ready } else { :waiting }
  unique_name = unused_name(name, @batteries.map(battery => battery.name))
  @batteries.push(Battery { name: unique_name, place, charge, since: now })
}

pub fn Warehouse.add_scanner(edit self, name: Str, area: AreaId) {
  if area >= @areas.size { fail Refusal.unknown_part }
  @scanners.push(Scanner { name: unused_name(name, @scanners.map(scanner => scanner.name)), area })
}

pub fn Warehouse.add_area(edit self, name: Str, is_cold: Bool = false) {
  @areas.push(Area { name: unused_name(name, @areas.map(area => area.name)), is_cold })
}

pub fn Warehouse.rename(edit self, part: Part, typed: Str) {
  others = @parts().filter(other => other != part and other.rank().0 == part.rank().0)
  name = unused_name(typed, others.map(other => @name_of(other)))
  match part {
    :battery(id) => @batteries[id].name = name
    :scanner(id) => @scanners[id].name = name
    :area(id) => @areas[id].name = name
    :former(_, _) => fail Refusal.unknown_part
  }
}

pub fn Warehouse.set_home(edit self, scanner: ScannerId, area: AreaId) {
  if area >= @areas.size { fail Refusal.unknown_part }
  @scanners[scanner].area = area
}

pub fn Warehouse.set_duty(edit self, scanner: ScannerId, duty: Duty) {
  if duty == :retired and @battery_in(scanner) is not none { fail Refusal.scanner_is_out }
  @scanners[scanner].duty = duty
}

// Marks the scanner's runs so far as being from before this repair.
pub fn Warehouse.record_repair(edit self, id: ScannerId, at: Stamp) {
  require id < @scanners.size
  spec before = old @scanners[id]
  claim fails == any battery in old @batteries { battery.is_in(id) }
  claim if fails { identical(self, old self) }

  // No battery moves, and the scanner keeps its name, area and duty.
  claim identical(self, Warehouse { ..old self, scanners: @scanners, runs: @runs })
  claim @scanners.size == old @scanners.size
  claim every other, scanner in old @scanners { other == id or @scanners[other] == scanner }
  claim if succeeds {
    @scanners[id] == Scanner { ..before, repairs: before.repairs + [at] }
  }

  // The history keeps every run as it was read, and only this scanner's unmarked ones change.
  claim @runs.size == old @runs.size
  claim if succeeds {
    every i, run in old @runs {
      if run.setup.scanner == id and run.before_repair is none {
        @runs[i] == Run { ..run, before_repair: before.repairs.size }
      } else {
        @runs[i] == run
      }
    }
  }

  // None is left to hold against it.
  claim if succeeds {
    every run in @runs { not run.counts_for(:scanner(id)) }
  }

  if @battery_in(id) is not none { fail Refusal.repair_with_battery }
  repair = @scanners[id].repairs.size
  @scanners[id].repairs.push(at)
  @runs = @runs.map(run => {
    if run.setup.scanner == id {
      Run { ..run, before_repair: run.before_repair else repair }
    } else {
      run
    }
  })
}

pub fn Warehouse.set_cold(edit self, area: AreaId, is_cold: Bool) { @areas[area].is_cold = is_cold }

// Two cards with one name would look like one battery in two places.
fn unused_name(typed: Str, taken: [Text]) -> Text {
  name = unicode.trim(typed)
  if name.is_empty() { fail Refusal.name_blank }
  wanted = unicode.name_key(name)
  if taken.any(other => unicode.name_key(other) == wanted) { fail Refusal.name_taken }
  name
}
