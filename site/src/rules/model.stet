// Predicts the drain of any battery, scanner and area together, from what the clues have shown.
import ./belief { Bell }
import ./evidence { Clue }
import ./explanations { Explanation, usual_term }
import ./fit { Fit }
import ./parts { Area, AreaId, BatteryId, Part, Run, ScannerId }
import ./ties

part proofs/model

const untried_part = Bell { mean: 0.0, variance: 0.1 * 0.1 }

// About nine runs in ten drain less than the mean plus this many standard deviations.
const caution = 1.3

// An explanation has no bearing on a term if it's this near to the best one on it, which is a fifth
// of a percent of the drain.
const least_difference = 0.002

// The least and the most that the plausible explanations make of something.
pub data Spread { low: F64, high: F64 }

// In percent an hour. Plans go by `cautious`, which allows for a busy day and the worst
// explanation.
pub data Drain { likely: Spread, cautious: F64 }

pub type Model {
  // The runs that count, newest first.
  pub readonly clues: List<Clue>,
  pub readonly fit: Fit,
  // The search may put a pair's drain on either half, by chance. So a part's drain is looked for
  // under each of these, and the two halves have the same ones.
  stand_ins: Map<Part, List<Part>>,
  areas: List<Area>,
  // For each term, the other explanations that have a bearing on it. A large board can have
  // hundreds, of which each prediction needs only a few.
  dissent: List<List<Size>>,
}

// The `familiar` areas have had many runs, though those may no longer be among the ones that count.
pub fn Model.new(clues: [Clue], areas: [Area], familiar: [AreaId] = []) -> Model {
  claim every part, found in result.stand_ins { found == ties.stand_ins(clues, part) }
  claim every part: Part { result.stand_ins.has(part) == ties.is_tested(clues, part) }

  fit = Fit(clues, areas, familiar)
  Model {
    clues: copy clues,
    stand_ins: ties.all_stand_ins(clues),
    areas: copy areas,
    dissent: List.filled_by(fit.terms.size + 1, term => dissent_on(term, fit.explanations)),
    fit,
  }
}

fn dissent_on(term: Size, plausible: [Explanation]) -> List<Size> {
  best = plausible[0].belief.term(term)
  var found = List<Size>()
  for at, it in plausible {
    other = it.belief.term(term)
    difference =
      (other.mean - best.mean).abs() + (other.variance.sqrt() - best.variance.sqrt()).abs()
    if difference > least_difference { found.push(at) }
  }

  found
}

// All that a prediction knows of a part: whose drain could be its own, or else what to guess.
type Trace = fitted(List<Part>) | guessed(is_cold: Bool)

fn Model.trace(self, part: Part) -> Trace {
  stand_ins = @stand_ins.get(part) else return :guessed(part.is_cold(@areas))
  :fitted(stand_ins)
}

// The drain with these parts. Any kind that's left out is taken to be ordinary.
pub fn Model.drain(self, parts: [Part]) -> Drain { @drain_from(parts.map(part => @trace(part))) }

fn Model.drain_from(self, traces: [Trace]) -> Drain {
  var sums: List<List<Size>> = [[usual_term]]
  var unmeasured = Bell { mean: 0.0, variance: @fit.scatter }
  for trace in traces {
    match trace {
      // If both halves of a pair are here, they can't both take the same term.
      :fitted(stand_ins) => {
        terms = stand_ins.map(it => @fit.terms[it])
        sums = sums.flat_map(sum => terms.filter(it => not sum.has(it)).map(it => sum + [it]))
      }
      :guessed(is_cold) =>
        unmeasured = unmeasured.plus(if is_cold { explanations.unusual } else { untried_part })
    }
  }

  var bells = List<Bell>()
  for sum in sums {
    bells.push(@fit.explanations[0].belief.sum(sum).plus(unmeasured))
    for term in sum {
      for at in @dissent[term] {
        bells.push(@fit.explanations[at].belief.sum(sum).plus(unmeasured))
      }
    }
  }

  Drain {
    likely: spread_of(bells.map(bell => bell.mean)),
    cautious: spread_of(bells.map(bell => bell.mean + caution * bell.variance.sqrt())).high,
  }
}

pub fn Drain.times(self, factor: F64) -> Drain {
  Drain {
    likely: Spread { low: @likely.low * factor, high: @likely.high * factor },
    cautious: @cautious * factor,
  }
}

// A run that wasn't learned from is taken as it is, like a recent one.
pub fn Model.clue_for(self, run: Run) -> Clue {
  @clues.first_where(clue => clue.run == run) else Clue { run }
}

// The likeliest drain of a run that had just these of the clue's parts, at the clue's time.
pub fn Model.expected(self, clue: Clue, parts: [Part]) -> F64 {
  if not clue.is_old() { return @drain(parts).likely.middle() }
  share =
    clue.shares.first_where(it => not it.parts.all(part => parts.has(part))) else clue.shares[0]
  factor = @drain(share.parts.filter(part => parts.has(part))).likely.middle() / @usual_drain()
  factor * share.backdrop.exp()
}

pub fn Model.usual_drain(self) -> F64 { @drain([]).likely.middle() }

// What the part multiplies a drain by, or none if it has no runs.
pub fn Model.factor(self, part: Part) -> Spread? { @factor_from(try @stand_ins.get(part)) }

fn Model.factor_from(self, stand_ins: [Part]) -> Spread {
  spread_of(
    stand_ins.flat_map(part => @fit.explanations.map(it => it.belief.term(@fit.terms[part]).mean))
  )
}

fn spread_of(logarithms: [F64]) -> Spread {
  var low = logarithms[0], high = logarithms[0]
  for value in logarithms { (low, high) = (min(low, value), max(high, value)) }
  Spread { low: low.exp(), high: high.exp() }
}

pub fn Spread.middle(self) -> F64 { (@low * @high).sqrt() }
