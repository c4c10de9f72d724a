// Which runs are worth learning from.
import ./parts { AreaId, BatteryId, Part, Run }

// Batteries age, so only each one's latest runs count for it.
pub const runs_per_battery = 12

// Time is told by the runs of the batteries that do most of the work. A run is recent until they've
// had this many each, which leaves room for the twelve of one that's used a little less.
pub const recent_rounds = 15

// A part is idle if it has had fewer than this many runs in this many rounds.
const runs_in_use = 3
pub const idle_rounds = 8

// However few batteries there are, a round has at least this many runs.
const shortest_round = 3

// A gauge shows whole percents, so a shorter or shallower run than this is mostly rounding.
const least_minutes = 30
const least_charge_used = 5

// An area is familiar once it has had this many runs, whether or not they still count.
const familiar_runs = 50

pub fn is_measurable(run: Run) -> Bool {
  run.minutes >= least_minutes and run.charge_used() >= least_charge_used
}

// A run that's too short to learn from can still show a sudden failure, if it's as steep as this.
const least_steep_minutes = 5
pub const least_steep_use = 20

pub fn is_steep(run: Run) -> Bool {
  least_steep_minutes <= run.minutes < least_minutes and run.charge_used() >= least_steep_use
}

pub fn can_be_fast(run: Run) -> Bool { is_measurable(run) or is_steep(run) }

// In percent an hour.
pub fn drain_of(run: Run) -> F64 { F64(run.charge_used()) * 60.0 / F64(run.minutes) }

// A run that's learned from. A recent one counts for all of its parts together. An old one has
// shares instead, for those of its parts that still go by it.
pub data Clue { run: Run, shares: List<Share> = [] }

// `backdrop` is the logarithm of what the run would have drained at the time, had these parts been
// ordinary. There's more than one part only if they couldn't be told apart.
pub data Share { parts: List<Part>, backdrop: F64 }

pub fn Clue.is_old(self) -> Bool { not @shares.is_empty() }

// Whether the part still goes by this run. An old run may count for parts that no longer do.
pub fn Clue.speaks_for(self, part: Part) -> Bool {
  @run.counts_for(part) and (not @is_old() or @shares.any(share => share.parts.has(part)))
}

// Only claims see the clues as plain runs.
pub spec fn as_runs(clues: [Clue]) -> [Run] { clues.map(clue => clue.run) }

// How many of the latest runs make up this many rounds. One battery alone can't show that anything
// but itself has changed, so it takes two.
pub fn runs_in(rounds: Int, runs: [Run]) -> Size {
  var counts = Map<BatteryId, Int>(), busy = 0, by_busy_ones = 0
  for at, run in reverse runs {
    edit count = counts.get_or_insert(run.setup.battery, 0)
    count += 1
    if count == rounds { (busy, by_busy_ones) = (busy + 1, by_busy_ones + rounds) }
    if count > rounds { by_busy_ones += 1 }
    passed = runs.size - at
    if passed >= rounds * shortest_round and busy >= 2 and 2 * by_busy_ones > passed {
      return passed
    }
  }

  runs.size
}

// The positions of each battery's latest runs, from this one on. The newest is first.
pub fn latest_of_each(runs: [Run], from: Size) -> List<Size> {
  var kept = List<Size>(), counts = Map<BatteryId, Int>()
  for at in reverse from..runs.size {
    edit count = counts.get_or_insert(runs[at].setup.battery, 0)
    count += 1
    if count <= runs_per_battery { kept.push(at) }
  }

  kept
}

// The parts that have had too few runs from this position on, each with that of its third-latest.
pub fn idle_parts(runs: [Run], since: Size) -> Map<Part, Size> {
  var latest = Map<Part, List<Size>>()
  for at, run in reverse runs {
    for part in run.parts() {
      edit positions = latest.get_or_insert(part, [])
      if positions.size < runs_in_use { positions.push(at) }
    }
  }

  var idle = Map<Part, Size>()
  for part, positions in latest {
    if positions.last() is some(at) and at < since { idle[part] = at }
  }

  idle
}

pub fn familiar_areas(history: [Run]) -> List<AreaId> {
  areas = Set.of(history.map(run => run.setup.area)).keys()
  areas.filter(area => history.count(run => run.setup.area == area) >= familiar_runs)
}
