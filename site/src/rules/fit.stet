// The plausible explanations of some clues, and which part each of their terms stands for.
import ./belief { Bell, Measurement }
import ./evidence { Clue }
import ./explanations { Explanation, Puzzle, usual_term }
import ./measuring { Measured }
import ./parts { Area, AreaId, Part }

// Until there are runs to go by, a full battery is taken to have just enough for eight hours.
const first_guess = Bell { mean: F64(8).ln(), variance: 0.175 * 0.175 }

// Once there are runs, they alone set the usual drain. If the guess still counted, a warehouse
// whose scanners all drain fast would have its areas blamed for that.
const open_mind = Bell { ..first_guess, variance: 1.0 }

const chance_of_fault = 0.12
const chance_for_cold_area = 0.6

pub type Fit {
  pub readonly terms: Map<Part, Size>,
  pub readonly measurements: List<Measurement>,
  pub readonly scatter: F64,
  // The best is first.
  pub readonly explanations: List<Explanation>,
}

pub fn Fit.new(clues: [Clue], areas: [Area], familiar: [AreaId]) -> Fit {
  usual_drain = if clues.is_empty() { first_guess } else { open_mind }
  Measured { terms, measurements, scatter } = take Measured(clues, usual_drain, areas, familiar)
  chances = terms.keys().map(part => {
    if part.is_cold(areas) { chance_for_cold_area } else { chance_of_fault }
  })

  puzzle = Puzzle { usual_drain, chances, measurements, families: families(terms) }
  Fit {
    explanations: explanations.plausible(puzzle),
    terms,
    measurements: puzzle.measurements,
    scatter,
  }
}

fn families(terms: Map<Part, Size>) -> List<List<Size>> {
  var found = Map<Part, List<Size>>()
  for part, term in terms { found.get_or_insert(part.equipment(), []).push(term) }
  found.values().filter(family => family.size > 1)
}

// The logarithms of the usual drain and of each part's factor, by the best explanation.
pub fn Fit.best(self) -> (F64, Map<Part, F64>) {
  belief = @explanations[0].belief
  effects = Map.of(@terms.keys(), part => (part, belief.term(@terms[part]).mean))
  (belief.term(usual_term).mean, effects)
}
