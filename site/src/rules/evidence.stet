// Which runs are worth learning from.
import ./parts { AreaId, BatteryId, Run }

// Batteries age, so only each one's latest runs count.
pub const runs_per_battery = 12

// A gauge shows whole percents, so a shorter or shallower run than this is mostly rounding.
const least_minutes = 30
const least_charge_used = 5

// An area is familiar once it has had this many runs, whether or not they still count.
const familiar_runs = 50

pub fn is_measurable(run: Run) -> Bool {
  run.minutes >= least_minutes and run.charge_used() >= least_charge_used
}

// A run that's too short to learn from can still show a sudden failure, if it's as steep as this.
const least_steep_minutes = 5
pub const least_steep_use = 20

pub fn is_steep(run: Run) -> Bool {
  least_steep_minutes <= run.minutes < least_minutes and run.charge_used() >= least_steep_use
}

pub fn can_be_fast(run: Run) -> Bool { is_measurable(run) or is_steep(run) }

// In percent an hour.
pub fn drain_of(run: Run) -> F64 { F64(run.charge_used()) * 60.0 / F64(run.minutes) }

// The newest run is first.
pub fn gather(history: [Run]) -> List<Run> {
  claim every run in result { history.has(run) and is_measurable(run) }

  var kept = List<Run>(), counts = Map<BatteryId, Int>()
  for run in reverse history {
    if not is_measurable(run) { continue }
    edit count = counts.get_or_insert(run.setup.battery, 0)
    if count < runs_per_battery {
      count += 1
      kept.push(run)
    }
  }

  kept
}

pub fn familiar_areas(history: [Run]) -> List<AreaId> {
  areas = Set.of(history.map(run => run.setup.area)).keys()
  areas.filter(area => history.count(run => run.setup.area == area) >= familiar_runs)
}
