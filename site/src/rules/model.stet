// Learns from runs how fast each battery, scanner and area drains, and predicts new combinations.
import ./belief { Belief, Bell, Measurement }
import ./evidence
import ./explanations { Explanation, Puzzle }
import ./parts { Area, Part, Run, Setup }
import ./verdicts { Opinion }

// Until there are runs to go by, a full battery is taken to have just enough for eight hours.
const first_guess = Bell { mean: F64(8).ln(), variance: 0.175 * 0.175 }

// Once there are runs, they alone set the usual drain. If the guess still counted, a warehouse
// whose scanners all drain fast would have its areas blamed for that.
const open_mind = Bell { ..first_guess, variance: 1.0 }

const untried_part = Bell { mean: 0.0, variance: 0.1 * 0.1 }

const chance_of_fault = 0.12
const chance_for_cold_area = 0.6

// A part that's unusual isn't worth a mention unless it adds this much drain.
const least_fault = F64(1.15).ln()

// Two runs of one setup differ with the work that's done. This guess at how much is worth eight
// runs, and the history corrects it.
const first_scatter = 0.07 * 0.07
const first_scatter_weight = 8.0

// About nine runs in ten drain less than the mean plus this many standard deviations.
const caution = 1.3

// The least and the most that the plausible explanations make of something.
pub data Spread { low: F64, high: F64 }

// In percent an hour. Plans go by `cautious`, which allows for a busy day and the worst
// explanation.
pub data Drain { likely: Spread, cautious: F64 }

pub type Model {
  terms: Map<Part, Size>,
  areas: List<Area>,
  explanations: List<Explanation>,
  scatter: F64,
}

pub fn Model.new(runs: [Run], areas: [Area]) -> Model {
  var terms = Map<Part, Size>()
  for part in runs.flat_map(run => run.setup.parts()) {
    if not terms.has(part) { terms[part] = terms.size + 1 }
  }

  guessed = runs.map(run => measure(run, terms))
  scale = noise_scale(guessed, terms.size)
  puzzle = Puzzle {
    usual_drain: if runs.is_empty() { first_guess } else { open_mind },
    chances: terms.keys().map(part => {
      if is_cold(part, areas) { chance_for_cold_area } else { chance_of_fault }
    }),
    measurements: guessed.map(it => {
      Measurement { ..it, sum: Bell { ..it.sum, variance: it.sum.variance * scale } }
    }),
  }

  Model {
    terms,
    areas: copy areas,
    explanations: explanations.plausible(puzzle),
    scatter: first_scatter * scale,
  }
}

fn is_cold(part: Part, areas: [Area]) -> Bool { part is :area(id) and areas[id].is_cold }

fn measure(run: Run, terms: Map<Part, Size>) -> Measurement {
  // Each of the two readings may be a percent out, which matters more the less charge was used.
  rounding = 1.5 / F64(run.charge_used())
  Measurement {
    terms: [Size(0)] + run.setup.parts().filter_map(part => terms.get(part)),
    sum: Bell { mean: evidence.drain_of(run).ln(), variance: first_scatter + rounding * rounding },
  }
}

// How many times noisier the runs are than was guessed, judged by what a fit can't account for even
// when every part is free to differ.
fn noise_scale(measurements: [Measurement], part_count: Size) -> F64 {
  free = Bell { mean: 0.0, variance: 0.3 * 0.3 }
  fit = Belief([open_mind] + List.filled(part_count, free), measurements)
  var misfit = first_scatter_weight, freedom = first_scatter_weight
  for measured in measurements {
    fitted = fit.sum(measured.terms)
    misfit += (measured.sum.mean - fitted.mean).powi(2) / measured.sum.variance
    freedom += 1.0 - fitted.variance / measured.sum.variance
  }

  misfit / freedom
}

pub fn Model.opinion(self) -> Opinion {
  faults = @explanations.map(it => {
    it.unusual_terms().filter(term => it.belief.term(term).mean >= least_fault)
  })

  var doubted = List<Part>(), convicted = List<Part>()
  for part, term in @terms {
    if faults.any(terms => terms.has(term)) { doubted.push(part) }
    if faults.all(terms => terms.has(term)) { convicted.push(part) }
  }

  Opinion { doubted, convicted }
}

// The drain with these parts. Any kind that's left out is taken to be ordinary.
pub fn Model.drain(self, parts: [Part]) -> Drain {
  var terms: List<Size> = [0], unmeasured = Bell { mean: 0.0, variance: @scatter }
  for part in parts {
    if @terms.get(part) is some(term) {
      terms.push(term)
    } else {
      guess = if is_cold(part, @areas) { explanations.unusual } else { untried_part }
      unmeasured = unmeasured.plus(guess)
    }
  }

  bells = @explanations.map(it => it.belief.sum(terms).plus(unmeasured))
  Drain {
    likely: spread_of(bells.map(bell => bell.mean)),
    cautious: spread_of(bells.map(bell => bell.mean + caution * bell.variance.sqrt())).high,
  }
}

pub fn Model.usual_drain(self) -> F64 { @drain([]).likely.middle() }

// What the part multiplies a drain by, or none if it has no runs.
pub fn Model.factor(self, part: Part) -> Spread? {
  term = try @terms.get(part)
  spread_of(@explanations.map(it => it.belief.term(term).mean))
}

fn spread_of(logarithms: [F64]) -> Spread {
  var low = logarithms[0], high = logarithms[0]
  for value in logarithms { (low, high) = (min(low, value), max(high, value)) }
  Spread { low: low.exp(), high: high.exp() }
}

pub fn Spread.middle(self) -> F64 { (@low * @high).sqrt() }
