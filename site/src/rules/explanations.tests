// Each row is two parts that were used together, and how much their drain exceeded the usual.
fn explain(parts: Size, rows: [(Size, Size, F64)]) -> List<List<Size>> {
  measurements = rows.map(((a, b, mean)) => {
    Measurement { terms: [0, a, b], sum: Bell { mean, variance: 0.001 } }
  })

  usual_drain = Bell { mean: 0.0, variance: 0.001 }
  puzzle = Puzzle { usual_drain, chances: List.filled(parts, 0.1), measurements }
  plausible(puzzle).map(explanation => explanation.unusual_terms())
}

test "an ordinary history needs no suspects" {
  expect explain(0, []) == [[]]
  expect explain(4, [(1, 2, 0.02), (3, 4, -0.03), (1, 4, 0.0)]) == [[]]
}

test "either of a pair could explain its drain" {
  expect explain(4, [(1, 2, 0.4), (3, 4, 0.0)]).sorted() == [[1], [2]]
}

test "one run apart leaves a single explanation" {
  expect explain(4, [(1, 2, 0.4), (3, 4, 0.0), (1, 4, 0.4)]) == [[1]]
  expect explain(4, [(1, 2, 0.4), (3, 4, 0.0), (1, 4, 0.0)]) == [[2]]
}

test "two faults that have met are both found" {
  expect explain(4, [(1, 2, 0.8), (3, 4, 0.0), (1, 4, 0.4), (3, 2, 0.4)]) == [[1, 2]]
}
