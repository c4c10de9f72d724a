// Turns clues into measurements of the logarithm of a drain, each worth as much as it deserves.
import ./belief { Bell, Measurement }
import ./evidence { Clue }
import ./explanations { usual_term }
import ./parts { Area, AreaId, Part }
import ./tempering { Leeway, Sample, Tempered }

// Two runs of one setup differ with the work that's done. The history corrects this guess at how
// much.
const first_scatter = 0.07 * 0.07

// The scatter is judged by a fit in which every part is this free to differ.
const free_variance = 0.3 * 0.3

// With no more runs than this, an area has none that can be judged by the rest.
const first_runs = 2

// The variance of how much a part may have changed since its old runs.
const change_while_idle = 0.1 * 0.1

// `terms` says which term of the measurements each part is, and `scatter` is the variance between
// two runs of one setup.
pub data Measured { terms: Map<Part, Size>, measurements: List<Measurement>, scatter: F64 }

// `usual_drain` is what's believed of that beforehand. The `familiar` areas have had many runs,
// though those may no longer be among the clues.
pub fn Measured.new(
  clues: [Clue],
  usual_drain: Bell,
  areas: [Area],
  familiar: [AreaId],
) -> Measured {
  terms = number_parts(clues)
  var uses = Map<Part, Int>()
  for clue in clues {
    for part in clue.run.parts() { uses.get_or_insert(part, 0) += 1 }
  }

  raw = clues.flat_map(clue => measure(clue, terms).map(measured => {
    Sample { measured, is_old: clue.is_old(), leeway: leeway(clue, terms, uses, familiar) }
  }))

  priors = [usual_drain] + terms.keys().map(part => free_prior(part, uses[part], areas))
  Tempered { samples, scale } = take tempering.temper(priors, raw)
  Measured { terms, measurements: weigh(samples, scale), scatter: first_scatter * scale }
}

// Each part that has a run gets a term, after that of the usual drain.
fn number_parts(clues: [Clue]) -> Map<Part, Size> {
  claim every part: Part { result.has(part) == clues.any(it => it.run.counts_for(part)) }

  var terms = Map<Part, Size>()
  for clue in clues {
    for part in clue.run.parts() {
      if not terms.has(part) { terms[part] = terms.size + 1 }
    }
  }

  terms
}

// An old run has a measurement for each of its shares, without the usual drain.
fn measure(clue: Clue, terms: Map<Part, Size>) -> List<Measurement> {
  // Each of the two readings may be a percent out, which matters more the less charge was used.
  rounding = 1.5 / F64(clue.run.charge_used())
  sum = Bell {
    mean: evidence.drain_of(clue.run).ln(),
    variance: first_scatter + rounding * rounding,
  }

  if not clue.is_old() {
    return [Measurement { terms: [usual_term] + clue.run.parts().map(part => terms[part]), sum }]
  }

  clue.shares.map(share => {
    Measurement {
      terms: share.parts.map(part => terms[part]),
      sum: Bell { ..sum, mean: sum.mean - share.backdrop },
    }
  })
}

// In an area that isn't familiar, the first runs of the area or of a pair are all there is to go
// by.
fn leeway(clue: Clue, terms: Map<Part, Size>, uses: Map<Part, Int>, familiar: [AreaId]) -> Leeway {
  (run, setup) = (clue.run, clue.run.setup)

  // An old run has no say in the drain of other equipment.
  if familiar.has(setup.area) {
    return if clue.is_old() { :usual } else { :tight(terms[:area(setup.area)]) }
  }

  is_new_pair = uses[:battery(setup.battery)] == 1 and uses[run.scanner_part()] == 1
  if is_new_pair or uses[:area(setup.area)] <= first_runs { :unlimited } else { :usual }
}

fn free_prior(part: Part, uses: Int, areas: [Area]) -> Bell {
  is_guessed_cold = part.is_cold(areas) and uses <= first_runs
  Bell {
    mean: if is_guessed_cold { explanations.unusual.mean } else { 0.0 },
    variance: free_variance,
  }
}

// A part that's back in use may have changed, so however many its old runs are, together they can't
// outweigh a recent one.
fn weigh(samples: [Sample], scale: F64) -> List<Measurement> {
  in_use = Set.of(tempering.recent(samples).flat_map(it => it.terms))
  old_ones = samples.filter(it => it.is_old)
  samples.map(sample => {
    Measurement { terms, sum } = sample.measured
    var variance = sum.variance * scale
    if sample.is_old and terms.all(term => in_use.has(term)) {
      variance += change_while_idle * F64(old_ones.count(other => other.measured.terms == terms))
    }

    Measurement { terms, sum: Bell { ..sum, variance } }
  })
}
