// The things that a warehouse has, and the runs that they make together.
import json { Json }
import ./units { Percent, Stamp }

// An id is a position in one of the warehouse's lists. Those only grow, so it never changes.
pub type BatteryId = Size
pub type ScannerId = Size
pub type AreaId = Size

// A `former` part is a scanner as it was until one of its repairs. It answers for the runs from
// that time, so that neither the repaired scanner nor anything else has to.
pub type Part =
  | battery(BatteryId)
  | scanner(ScannerId)
  | area(AreaId)
  | former(scanner: ScannerId, repair: Size)

// Parts are listed batteries first, and then scanners and areas.
pub fn Part.rank(self) -> (Int, Int) {
  match self {
    :battery(id) => (0, id)
    :scanner(id) => (1, id)
    :area(id) => (2, id)
    :former(id, _) => (3, id)
  }
}

// The thing itself, whether or not it has been repaired since.
pub fn Part.equipment(self) -> Part {
  if self is :former(id, _) { :scanner(id) } else { self }
}

// A battery's stay in a scanner, which needs power until the given time.
pub data Loan is Json { scanner: ScannerId, area: AreaId, until: Stamp }

pub fn Loan.setup(self, battery: BatteryId) -> Setup {
  Setup { battery, scanner: @scanner, area: @area }
}

// A battery that's `waiting` needs a charge, but has no slot yet.
pub type Place = waiting | charging | ready | in_use(Loan) | suspect | retired
pub Place is Json

// The charge is what was read at the last handover, and `since` is when that was.
pub data Battery is Json { name: Text, place: Place, charge: Percent, since: Stamp }

pub fn Battery.loan(self) -> Loan? {
  if @place is :in_use(loan) { loan } else { none }
}

pub fn Battery.is_in(self, scanner: ScannerId) -> Bool {
  @place is :in_use(loan) and loan.scanner == scanner
}

// Only a scanner that's `working` is given batteries by the plan.
pub type Duty = working | spare | retired
pub Duty is Json

// `repairs` has the time of each, in the order that they were recorded.
pub data Scanner is Json {
  name: Text,
  area: AreaId,
  duty: Duty = :working,
  repairs: List<Stamp> = [],
}

pub data Area is Json { name: Text, is_cold: Bool = false }

pub fn Part.is_cold(self, areas: [Area]) -> Bool { self is :area(id) and areas[id].is_cold }

// One battery in one scanner in one area.
pub data Setup is Json { battery: BatteryId, scanner: ScannerId, area: AreaId }

pub fn Setup.parts(self) -> List<Part> { [:battery(@battery), :scanner(@scanner), :area(@area)] }

// It goes by the equipment, so a scanner is the same one before and after a repair.
pub fn Setup.has(self, part: Part) -> Bool {
  match part {
    :battery(id) => id == @battery
    :scanner(id) | :former(id, _) => id == @scanner
    :area(id) => id == @area
  }
}

// What a battery did between going into a scanner and coming back.
pub data Run is Json {
  setup: Setup,
  charge_out: Percent,
  charge_back: Percent,
  minutes: Stamp,
  ended: Stamp,
  // Which of its scanner's repairs was the next to be recorded, if any has been. The times can't
  // tell, since a run and a repair may share a minute.
  before_repair: Size? = none,
}

pub fn Run.charge_used(self) -> Int { @charge_out - @charge_back }

// The scanner as it was for this run.
pub fn Run.scanner_part(self) -> Part {
  if @before_repair is some(repair) {
    :former(@setup.scanner, repair)
  } else {
    :scanner(@setup.scanner)
  }
}

// The parts that answer for this run's drain.
pub fn Run.parts(self) -> List<Part> {
  [:battery(@setup.battery), @scanner_part(), :area(@setup.area)]
}

pub fn Run.counts_for(self, part: Part) -> Bool {
  match part {
    :battery(id) => id == @setup.battery
    :scanner(id) => id == @setup.scanner and @before_repair is none
    :area(id) => id == @setup.area
    :former(id, repair) => id == @setup.scanner and @before_repair == repair
  }
}
