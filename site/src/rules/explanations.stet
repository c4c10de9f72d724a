// Finds the plausible explanations of a history.
//
// A run's drain is the usual drain, times a factor for each of its battery, its scanner and its
// area. Logarithms turn that into a sum, which can be fitted. Most parts are ordinary, and have a
// factor near 1. An explanation says which ones aren't, and is scored by how likely it makes the
// history. When two explanations score about the same, the history can't tell them apart.
import ./belief { Belief, Bell, Measurement }

// The logarithm of a part's factor is about 0 ± 5% if it's ordinary, and +42% ± 20% if it's not.
pub const ordinary = Bell { mean: 0.0, variance: 0.05 * 0.05 }
pub const unusual = Bell { mean: 0.35, variance: 0.2 * 0.2 }

// Scores are the logarithms of odds. An explanation that clears a suspect stays in play until it's
// 20 times less likely than the best, and one that adds a suspect until it's 4 times less likely.
const benefit_of_doubt = F64(20).ln()
const grounds_for_doubt = F64(4).ln()

// Looking for this many others to blame is enough to try each kind of part.
const rivals_sought = 3

// The usual drain's term. Those of the parts follow it.
pub const usual_term: Size = 0

// `chances` says how likely each part is to be unusual before anything is measured. Each of the
// `families` has the terms of one scanner, as it was between its repairs.
pub data Puzzle {
  usual_drain: Bell,
  chances: List<F64>,
  measurements: List<Measurement>,
  families: List<List<Size>> = [],
}

pub type Explanation { pub readonly belief: Belief, is_unusual: List<Bool>, score: F64 }

// The best explanation is first.
pub fn plausible(puzzle: Puzzle) -> List<Explanation> {
  priors = [puzzle.usual_drain] + List.filled(puzzle.chances.size, ordinary)
  var best = Explanation {
    belief: Belief(priors, puzzle.measurements),
    is_unusual: List.filled(priors.size, false),
    score: 0.0,
  }

  // Improving one term at a time can get stuck, so a rival may turn out to be better.
  loop {
    best.improve(puzzle, [])
    best.belief.consolidate()
    rivals = best.unusual_terms().flat_map(term => best.rivals(puzzle, term))
      + puzzle.families.filter_map(family => best.lasting_fault(puzzle, family))
    if rivals.first_where(rival => rival.score > best.score + 0.01) is some(better) {
      best = copy better
    } else {
      found = [best] + rivals + best.near_misses(puzzle)
      return found + best.lone_culprits(puzzle, found)
    }
  }
}

pub fn Explanation.unusual_terms(self) -> List<Size> { @terms_where(true) }

fn Explanation.terms_where(self, is_unusual: Bool) -> List<Size> {
  var terms = List<Size>()
  for term in 1..@is_unusual.size {
    if @is_unusual[term] == is_unusual { terms.push(term) }
  }

  terms
}

fn Puzzle.odds(self, term: Size) -> F64 { (@chances[term - 1] / (1.0 - @chances[term - 1])).ln() }

// How much the score would rise if this term changed sides.
fn Explanation.gain(self, puzzle: Puzzle, term: Size) -> F64 {
  odds = puzzle.odds(term)
  if @is_unusual[term] {
    @belief.support_for(term, unusual, ordinary) - odds
  } else {
    @belief.support_for(term, ordinary, unusual) + odds
  }
}

fn Explanation.flip(edit self, puzzle: Puzzle, term: Size) {
  @score += @gain(puzzle, term)
  (from, to) = if @is_unusual[term] { (unusual, ordinary) } else { (ordinary, unusual) }
  @belief.change_prior(term, from, to)
  @is_unusual[term] = not @is_unusual[term]
}

// Makes the best single change until none helps, leaving the cleared terms as they are.
fn Explanation.improve(edit self, puzzle: Puzzle, cleared: [Size]) {
  loop {
    var best: Size? = none, best_gain = 0.01
    for term in 1..@is_unusual.size {
      gain = @gain(puzzle, term)
      if gain > best_gain and not cleared.has(term) { (best, best_gain) = (term, gain) }
    }

    @flip(puzzle, best else return)
  }
}

// The plausible explanations in which this suspect is ordinary.
fn Explanation.rivals(self, puzzle: Puzzle, suspect: Size) -> List<Explanation> {
  var found = List<Explanation>(), cleared: List<Size> = [suspect]
  for _ in 0..rivals_sought {
    var rival = copy self
    rival.flip(puzzle, suspect)
    rival.improve(puzzle, cleared)
    if rival.score < @score - benefit_of_doubt { break }

    new_suspects = rival.unusual_terms().filter(term => not @is_unusual[term])
    found.push(rival)
    if new_suspects.is_empty() { break }
    cleared.extend(new_suspects)
  }

  found
}

// The explanation in which a scanner's fault outlasted its repairs, and the suspects that have only
// been with that scanner are ordinary. It's none if that isn't plausible.
fn Explanation.lasting_fault(self, puzzle: Puzzle, family: [Size]) -> Explanation? {
  suspects = @unusual_terms().filter(term => puzzle.is_confined(term, family))
  times = family.filter(term => {
    not @is_unusual[term] and suspects.any(suspect => puzzle.have_met(term, suspect))
  })

  if times.size < 2 { return none }
  var rival = copy self
  for term in suspects + times { rival.flip(puzzle, term) }
  rival.improve(puzzle, suspects)

  // It's one fault, but has been scored as another after each repair.
  repeats = family.filter(term => rival.is_unusual[term])
  overcharged = repeats[min(1, repeats.size)..].map(term => rival.cost_of_fault(puzzle, term)).sum()
  if rival.score + overcharged < @score - benefit_of_doubt { none } else { rival }
}

fn Puzzle.is_confined(self, term: Size, family: [Size]) -> Bool {
  not family.has(term)
    and @measurements.all(it => not it.terms.has(term) or it.terms.any(other => family.has(other)))
}

fn Puzzle.have_met(self, a: Size, b: Size) -> Bool {
  @measurements.any(it => it.terms.has(a) and it.terms.has(b))
}

// About how much lower the score is than if this unusual term's drain hadn't been there.
fn Explanation.cost_of_fault(self, puzzle: Puzzle, term: Size) -> F64 {
  misfit = (@belief.term(term).mean - unusual.mean).powi(2) / unusual.variance
  (misfit + (unusual.variance / ordinary.variance).ln()) / 2.0 - puzzle.odds(term)
}

// The plausible explanations that have one more unusual term than this.
fn Explanation.near_misses(self, puzzle: Puzzle) -> List<Explanation> {
  @terms_where(false).filter(term => @gain(puzzle, term) > -grounds_for_doubt).map(term => {
    var wider = copy self
    wider.flip(puzzle, term)
    wider
  })
}

// No run can choose between twins, so if one is at fault, each needs an explanation in which the
// drain is all its own. These are the ones that aren't `known`. The scores would rule them out when
// a drain is so large that two usual faults fit it better than one.
fn Explanation.lone_culprits(self, puzzle: Puzzle, known: [Explanation]) -> List<Explanation> {
  var found = List<Explanation>()
  for twins in Set.of(@unusual_terms().map(term => puzzle.tied_to(term))) {
    for culprit in twins {
      if known.any(it => twins.filter(term => it.is_unusual[term]) == [culprit]) { continue }
      var lone = copy self
      for term in twins {
        if lone.is_unusual[term] != (term == culprit) { lone.flip(puzzle, term) }
      }

      lone.belief.change_prior(culprit, unusual, Bell { ..unusual, mean: @belief.sum(twins).mean })
      found.push(lone)
    }
  }

  found
}

// The parts' terms that are in just the same measurements as this one, which is among them.
fn Puzzle.tied_to(self, term: Size) -> List<Size> {
  first = @measurements.first_where(it => it.terms.has(term)) else return [term]
  first.terms.filter(other => {
    other != usual_term and @measurements.all(it => it.terms.has(term) == it.terms.has(other))
  })
}
