// Learns from runs how fast each battery, scanner and area drains, and predicts new combinations.
import ./belief { Bell, Measurement }
import ./evidence { Clue }
import ./explanations { Explanation, Puzzle, usual_term }
import ./parts { Area, AreaId, BatteryId, Part, Run, ScannerId }
import ./tempering { Leeway, Sample, Tempered }
import ./ties
import ./verdicts { Opinion }

// Until there are runs to go by, a full battery is taken to have just enough for eight hours.
const first_guess = Bell { mean: F64(8).ln(), variance: 0.175 * 0.175 }

// Once there are runs, they alone set the usual drain. If the guess still counted, a warehouse
// whose scanners all drain fast would have its areas blamed for that.
const open_mind = Bell { ..first_guess, variance: 1.0 }

const untried_part = Bell { mean: 0.0, variance: 0.1 * 0.1 }

// The variance of how much a part may have changed since its old runs.
const change_while_idle = 0.1 * 0.1

const chance_of_fault = 0.12
const chance_for_cold_area = 0.6

// A part that's unusual isn't worth a mention unless it adds this much drain.
const least_fault = F64(1.15).ln()

// Two runs of one setup differ with the work that's done. The history corrects this guess at how
// much.
const first_scatter = 0.07 * 0.07

// The scatter is judged by a fit in which every part is this free to differ.
const free_variance = 0.3 * 0.3

// With no more runs than this, an area has none that can be judged by the rest.
const first_runs = 2

// About nine runs in ten drain less than the mean plus this many standard deviations.
const caution = 1.3

// An explanation has no bearing on a term if it's this near to the best one on it, which is a fifth
// of a percent of the drain.
const least_difference = 0.002

// The least and the most that the plausible explanations make of something.
pub data Spread { low: F64, high: F64 }

// In percent an hour. Plans go by `cautious`, which allows for a busy day and the worst
// explanation.
pub data Drain { likely: Spread, cautious: F64 }

pub type Model {
  // The runs that count, newest first.
  pub readonly clues: List<Clue>,
  terms: Map<Part, Size>,
  // The search may put a pair's drain on either half, by chance. So a part's drain is looked for
  // under each of these, and the two halves have the same ones.
  stand_ins: Map<Part, List<Part>>,
  areas: List<Area>,
  measurements: List<Measurement>,
  explanations: List<Explanation>,
  // For each term, the other explanations that have a bearing on it. A large board can have
  // hundreds, of which each prediction needs only a few.
  dissent: List<List<Size>>,
  scatter: F64,
}

// The `familiar` areas have had many runs, though those may no longer be among the ones that count.
pub fn Model.new(clues: [Clue], areas: [Area], familiar: [AreaId] = []) -> Model {
  claim every part, found in result.stand_ins { found == ties.stand_ins(clues, part) }
  claim every part: Part { result.stand_ins.has(part) == ties.is_tested(clues, part) }

  terms = number_parts(clues)

  Tempered { samples, scale } = take temper(clues, terms, areas, familiar)
  puzzle = Puzzle {
    usual_drain: if clues.is_empty() { first_guess } else { open_mind },
    chances: terms.keys().map(part => {
      if is_cold(part, areas) { chance_for_cold_area } else { chance_of_fault }
    }),
    measurements: weigh(samples, scale),
    families: families(terms),
  }

  plausible = explanations.plausible(puzzle)
  Model {
    clues: copy clues,
    dissent: List.filled_by(terms.size + 1, term => dissent_on(term, plausible)),
    terms,
    stand_ins: find_stand_ins(clues),
    areas: copy areas,
    explanations: plausible,
    measurements: puzzle.measurements,
    scatter: first_scatter * scale,
  }
}

// For each part that has runs to be judged by.
fn find_stand_ins(clues: [Clue]) -> Map<Part, List<Part>> {
  claim every part, found in result { found == ties.stand_ins(clues, part) }
  claim every part: Part { result.has(part) == ties.is_tested(clues, part) }

  named = parts_named(clues)
  prove every part: Part { named.has(part) or not ties.is_tested(clues, part) }
  var found = Map<Part, List<Part>>()
  for part in named {
    invariant every other: Part {
      found.has(other)
        == (named.has(other) and not _rest.has(other) and ties.is_tested(clues, other))
    }

    if ties.is_tested(clues, part) { found[part] = ties.stand_ins(clues, part) }
  }

  found
}

// A repaired scanner is there as it is now, as well as how it was.
fn parts_named(clues: [Clue]) -> Set<Part> {
  claim every part: Part {
    result.has(part) == any it in clues {
      it.run.counts_for(part) or part == :scanner(it.run.setup.scanner)
    }
  }

  var named = Set<Part>()
  for clue in clues {
    for part in clue.run.parts() { named.add(part) }
    named.add(:scanner(clue.run.setup.scanner))
  }

  named
}

// A part that's back in use may have changed, so however many its old runs are, together they can't
// outweigh a recent one.
fn weigh(samples: [Sample], scale: F64) -> List<Measurement> {
  in_use = Set.of(tempering.recent(samples).flat_map(it => it.terms))
  old_ones = samples.filter(it => it.is_old)
  samples.map(sample => {
    Measurement { terms, sum } = sample.measured
    var variance = sum.variance * scale
    if sample.is_old and terms.all(term => in_use.has(term)) {
      variance += change_while_idle * F64(old_ones.count(other => other.measured.terms == terms))
    }

    Measurement { terms, sum: Bell { ..sum, variance } }
  })
}

fn dissent_on(term: Size, plausible: [Explanation]) -> List<Size> {
  best = plausible[0].belief.term(term)
  var found = List<Size>()
  for at, it in plausible {
    other = it.belief.term(term)
    difference =
      (other.mean - best.mean).abs() + (other.variance.sqrt() - best.variance.sqrt()).abs()
    if difference > least_difference { found.push(at) }
  }

  found
}

// Each part that has a run gets a term, after that of the usual drain.
fn number_parts(clues: [Clue]) -> Map<Part, Size> {
  claim every part: Part { result.has(part) == clues.any(it => it.run.counts_for(part)) }

  var terms = Map<Part, Size>()
  for clue in clues {
    for part in clue.run.parts() {
      if not terms.has(part) { terms[part] = terms.size + 1 }
    }
  }

  terms
}

fn families(terms: Map<Part, Size>) -> List<List<Size>> {
  var found = Map<Part, List<Size>>()
  for part, term in terms { found.get_or_insert(part.equipment(), []).push(term) }
  found.values().filter(family => family.size > 1)
}

fn is_cold(part: Part, areas: [Area]) -> Bool { part is :area(id) and areas[id].is_cold }

// An old run has a measurement for each of its shares, without the usual drain.
fn measure(clue: Clue, terms: Map<Part, Size>) -> List<Measurement> {
  // Each of the two readings may be a percent out, which matters more the less charge was used.
  rounding = 1.5 / F64(clue.run.charge_used())
  sum = Bell {
    mean: evidence.drain_of(clue.run).ln(),
    variance: first_scatter + rounding * rounding,
  }

  if not clue.is_old() {
    return [Measurement { terms: [usual_term] + clue.run.parts().map(part => terms[part]), sum }]
  }

  clue.shares.map(share => {
    Measurement {
      terms: share.parts.map(part => terms[part]),
      sum: Bell { ..sum, mean: sum.mean - share.backdrop },
    }
  })
}

fn temper(clues: [Clue], terms: Map<Part, Size>, areas: [Area], familiar: [AreaId]) -> Tempered {
  var uses = Map<Part, Int>()
  for clue in clues {
    for part in clue.run.parts() { uses.get_or_insert(part, 0) += 1 }
  }

  free_parts = terms.keys().map(part => {
    is_guessed_cold = is_cold(part, areas) and uses[part] <= first_runs
    Bell {
      mean: if is_guessed_cold { explanations.unusual.mean } else { 0.0 },
      variance: free_variance,
    }
  })

  samples = clues.flat_map(clue => measure(clue, terms).map(measured => {
    Sample { measured, is_old: clue.is_old(), leeway: leeway(clue, terms, uses, familiar) }
  }))

  tempering.temper([open_mind] + free_parts, samples)
}

// In an area that isn't familiar, the first runs of the area or of a pair are all there is to go
// by.
fn leeway(clue: Clue, terms: Map<Part, Size>, uses: Map<Part, Int>, familiar: [AreaId]) -> Leeway {
  (run, setup) = (clue.run, clue.run.setup)

  // An old run has no say in the drain of other equipment.
  if familiar.has(setup.area) {
    return if clue.is_old() { :usual } else { :tight(terms[:area(setup.area)]) }
  }

  is_new_pair = uses[:battery(setup.battery)] == 1 and uses[run.scanner_part()] == 1
  if is_new_pair or uses[:area(setup.area)] <= first_runs { :unlimited } else { :usual }
}

pub fn Model.opinion(self) -> Opinion {
  faults = @explanations.map(it => {
    it.unusual_terms().filter(term => it.belief.term(term).mean >= least_fault)
  })

  var doubted = List<Part>(), convicted = List<Part>()
  for part, term in @terms {
    if faults.any(terms => terms.has(term)) { doubted.push(part) }
    if faults.all(terms => terms.has(term)) and not @rests_on_one_run(term) { convicted.push(part) }
  }

  Opinion { doubted, convicted }
}

// Whether the best explanation would have too small a fault to mention, if some run were left out.
fn Model.rests_on_one_run(self, term: Size) -> Bool {
  @measurements.any(it => @explanations[0].belief.mean_without(it, [term]) < least_fault)
}

// All that a prediction knows of a part: whose drain could be its own, or else what to guess.
type Trace = fitted(List<Part>) | guessed(is_cold: Bool)

fn Model.trace(self, part: Part) -> Trace {
  stand_ins = @stand_ins.get(part) else return :guessed(is_cold(part, @areas))
  :fitted(stand_ins)
}

// The drain with these parts. Any kind that's left out is taken to be ordinary.
pub fn Model.drain(self, parts: [Part]) -> Drain { @drain_from(parts.map(part => @trace(part))) }

fn Model.drain_from(self, traces: [Trace]) -> Drain {
  var sums: List<List<Size>> = [[usual_term]], unmeasured = Bell { mean: 0.0, variance: @scatter }
  for trace in traces {
    match trace {
      // If both halves of a pair are here, they can't both take the same term.
      :fitted(stand_ins) => {
        terms = stand_ins.map(it => @terms[it])
        sums = sums.flat_map(sum => terms.filter(it => not sum.has(it)).map(it => sum + [it]))
      }
      :guessed(is_cold) =>
        unmeasured = unmeasured.plus(if is_cold { explanations.unusual } else { untried_part })
    }
  }

  var bells = List<Bell>()
  for sum in sums {
    bells.push(@explanations[0].belief.sum(sum).plus(unmeasured))
    for term in sum {
      for at in @dissent[term] {
        bells.push(@explanations[at].belief.sum(sum).plus(unmeasured))
      }
    }
  }

  Drain {
    likely: spread_of(bells.map(bell => bell.mean)),
    cautious: spread_of(bells.map(bell => bell.mean + caution * bell.variance.sqrt())).high,
  }
}

pub fn Drain.times(self, factor: F64) -> Drain {
  Drain {
    likely: Spread { low: @likely.low * factor, high: @likely.high * factor },
    cautious: @cautious * factor,
  }
}

// A run that wasn't learned from is taken as it is, like a recent one.
pub fn Model.clue_for(self, run: Run) -> Clue {
  @clues.first_where(clue => clue.run == run) else Clue { run }
}

// The likeliest drain of a run that had just these of the clue's parts, at the clue's time.
pub fn Model.expected(self, clue: Clue, parts: [Part]) -> F64 {
  first = clue.shares.first() else return @drain(parts).likely.middle()
  share = clue.shares.first_where(it => not it.parts.all(part => parts.has(part))) else first
  factor = @drain(share.parts.filter(part => parts.has(part))).likely.middle() / @usual_drain()
  factor * share.backdrop.exp()
}

// The logarithms of the usual drain and of each part's factor, by the best explanation.
pub fn Model.best_fit(self) -> (F64, Map<Part, F64>) {
  belief = @explanations[0].belief
  (
    belief.term(usual_term).mean,
    Map.of(@terms.keys(), part => (part, belief.term(@terms[part]).mean)),
  )
}

pub fn Model.usual_drain(self) -> F64 { @drain([]).likely.middle() }

// What the part multiplies a drain by, or none if it has no runs.
pub fn Model.factor(self, part: Part) -> Spread? { @factor_from(try @stand_ins.get(part)) }

fn Model.factor_from(self, stand_ins: [Part]) -> Spread {
  spread_of(stand_ins.flat_map(part => @explanations.map(it => it.belief.term(@terms[part]).mean)))
}

fn spread_of(logarithms: [F64]) -> Spread {
  var low = logarithms[0], high = logarithms[0]
  for value in logarithms { (low, high) = (min(low, value), max(high, value)) }
  Spread { low: low.exp(), high: high.exp() }
}

pub fn Spread.middle(self) -> F64 { (@low * @high).sqrt() }

// Whether the two are given the same factor, and either can take the other's place in any
// prediction without changing it.
pub spec fn Model.treats_alike(self, a: Part, b: Part) -> Bool {
  (if @factor(a) returns first {
    if @factor(b) returns second { identical(first, second) }
  })
    and every with_a: List<Part> {
      every with_b: List<Part> {
        if is_exchange(with_a, with_b, a, b) { @predicts_alike(with_a, with_b) }
      }
    }
}

// Whether the lists differ only where the first has `a` and the second has `b`.
pub spec fn is_exchange(first: [Part], second: [Part], a: Part, b: Part) -> Bool {
  first.size == second.size
    and every i, part in first { second[i] == part or (part == a and second[i] == b) }
}

spec fn Model.predicts_alike(self, some_parts: [Part], others: [Part]) -> Bool {
  if @drain(some_parts) returns first {
    if @drain(others) returns second { identical(first, second) }
  }
}

pub proof fn a_pair_is_predicted_alike(
  clues: [Clue],
  areas: [Area],
  familiar: [AreaId],
  battery: BatteryId,
  scanner: ScannerId,
) {
  require ties.only_used_together(evidence.as_runs(clues), battery, scanner)
  claim if Model(clues, areas, familiar: familiar) returns model {
    model.treats_alike(:battery(battery), :scanner(scanner))
  }

  if Model(clues, areas, familiar: familiar) returns model {
    ties.a_pair_has_one_set_of_stand_ins(clues, battery, scanner)
    prove if model.stand_ins.get(:battery(battery)) is some(found) {
      found == ties.stand_ins(clues, :battery(battery))
    }

    prove if model.stand_ins.get(:scanner(scanner)) is some(found) {
      found == ties.stand_ins(clues, :scanner(scanner))
    }

    same_stand_ins_are_treated_alike(model, :battery(battery), :scanner(scanner))
  }
}

pub proof fn untested_scanners_are_predicted_alike(
  clues: [Clue],
  areas: [Area],
  familiar: [AreaId],
  one: ScannerId,
  other: ScannerId,
) {
  require not ties.is_tested(clues, :scanner(one)) and not ties.is_tested(clues, :scanner(other))
  claim if Model(clues, areas, familiar: familiar) returns model {
    model.treats_alike(:scanner(one), :scanner(other))
  }

  if Model(clues, areas, familiar: familiar) returns model {
    same_stand_ins_are_treated_alike(model, :scanner(one), :scanner(other))
  }
}

proof fn same_stand_ins_are_treated_alike(model: Model, a: Part, b: Part) {
  require a is not :area(_)
    and b is not :area(_)
    and model.stand_ins.get(a) == model.stand_ins.get(b)
  claim model.treats_alike(a, b)
}
