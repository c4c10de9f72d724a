// Allows for a sudden failure, which the model would take many runs to learn.
//
// While a battery's or a scanner's latest run is fast, the plan takes it to drain that many times
// as fast as the model says. One run can't say whose fault it was, so both of its parts get that.
// A repair may not have worked, so it doesn't end this.
import ./evidence { as_runs }
import ./model { Model }
import ./parts { BatteryId, Part, Run, ScannerId, Setup }
import ./ties
import ./verdicts

// A run is fast if it drained this many times what the model expects, or more.
const least_times = 1.2

// With more than this, a scanner or a pair couldn't be tried with anything else.
const most_for_a_scanner = 3.0

// A part's latest run, which was fast, and how many times as fast the part is planned to drain.
pub data Precaution { run: Run, times: F64 }

// The model has learned from this history.
pub fn find_all(history: [Run], model: Model) -> Map<Part, Precaution> {
  claim every part: Part { identical(result.get(part), find(history, model, part)) }

  var found = Map<Part, Precaution>()
  used = Set.of(history.flat_map(run => run.setup.parts()))
  for part in used {
    invariant every other: Part {
      if used.has(other) and not _rest.has(other) {
        identical(found.get(other), find(history, model, other))
      } else {
        not found.has(other)
      }
    }

    if find(history, model, part) is some(precaution) { found[part] = precaution }
  }

  found
}

pub fn find(history: [Run], model: Model, part: Part) -> Precaution? {
  claim result is none
    or (part is :battery(_) | :scanner(_) and history.any(it => it.setup.has(part)))

  if part is :area(_) | :former(_, _) { return none }
  run = try history.last_where(it => it.setup.has(part) and evidence.can_be_fast(it))
  times = times_expected(run, model)
  if times < least_times { return none }

  is_capped = part is :scanner(_) or is_of_a_pair(run, history, model)
  Precaution { run, times: if is_capped { min(times, most_for_a_scanner) } else { times } }
}

// The model puts a battery's or a scanner's only run down to that part, which would let the other
// off. So a part like that is taken to be ordinary, unless they both are.
pub fn times_expected(run: Run, model: Model) -> F64 {
  newcomers = [Part.battery(run.setup.battery), run.scanner_part()].filter(part => {
    model.clues.first_where(it => it.run.counts_for(part))?.run == run
      and model.clues.count(it => it.run.counts_for(part)) == 1
  })

  parts = run.parts().filter(part => newcomers != [part])
  evidence.drain_of(run) / model.expected(model.clue_for(run), parts)
}

// It goes by the runs that count, as verdicts do, if the battery has any. A steep run isn't learned
// from, but it does show its battery and scanner apart from any others. Repairs make no
// difference to an allowance, so this doesn't go by `ties.twins`.
fn is_of_a_pair(run: Run, history: [Run], model: Model) -> Bool {
  claim if result and is_drawn_from(model, history) {
    ties.only_used_together(as_runs(model.clues), run.setup.battery, run.setup.scanner)
  }

  if not model.clues.any(it => it.run.setup.battery == run.setup.battery) {
    return not history.any(it => evidence.can_be_fast(it) and has_just_half(it.setup, run.setup))
  }

  not model.clues.any(it => has_just_half(it.run.setup, run.setup))
    and not history.any(it => evidence.is_steep(it) and has_just_half(it.setup, run.setup))
}

// Whether it has the other's battery without its scanner, or its scanner without its battery.
fn has_just_half(setup: Setup, other: Setup) -> Bool {
  (setup.battery == other.battery) != (setup.scanner == other.scanner)
}

// Whether the model has only learned from this history's measurable runs.
spec fn is_drawn_from(model: Model, history: [Run]) -> Bool {
  every clue in model.clues { history.has(clue.run) and evidence.is_measurable(clue.run) }
}

// Whether that's the part's latest run, repaired since or not, passing over those that are too
// short or shallow to judge.
pub spec fn is_latest(history: [Run], at: Size, part: Part) -> Bool {
  at < history.size and every i in at..history.size {
    (i == at) == (history[i].setup.has(part) and is_judged(history[i]))
  }
}

spec fn is_judged(run: Run) -> Bool {
  used = run.charge_out - run.charge_back
  (run.minutes >= 30 and used >= 5) or (run.minutes >= 5 and used >= 20)
}

pub proof fn a_pair_gets_one_precaution(
  history: [Run],
  model: Model,
  battery: BatteryId,
  scanner: ScannerId,
) {
  require ties.only_used_together(history, battery, scanner)
  require every clue in model.clues { history.has(clue.run) }
  claim if find(history, model, :battery(battery)) returns first {
    if find(history, model, :scanner(scanner)) returns second { identical(first, second) }
  }
}

pub proof fn goes_by_the_latest_run(history: [Run], model: Model, at: Size, part: Part) {
  require part is :battery(_) | :scanner(_) and is_latest(history, at, part)
  require is_drawn_from(model, history)

  spec setup = history[at].setup
  claim if find(history, model, part) returns found {
    if times_expected(history[at], model) returns times {
      if times >= 1.2 {
        found is some(taken)
          and (taken.times >= times
            or (taken.times >= 3.0
              and (part is :scanner(_)
                or ties.only_used_together(as_runs(model.clues), setup.battery, setup.scanner))))
      }
    }
  }

  prove history.last_where(it => it.setup.has(part) and evidence.can_be_fast(it)) == history[at]
}

pub spec fn last_ran_fast(history: [Run], model: Model, part: Part) -> Bool {
  any at, run in history {
    is_latest(history, at, part)
      and if times_expected(run, model) returns times { not (times < 1.2) }
  }
}

pub proof fn is_only_for_a_fast_run(history: [Run], model: Model, part: Part) {
  claim if find(history, model, part) returns found {
    found is none or last_ran_fast(history, model, part)
  }
}
