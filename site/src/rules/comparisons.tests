import ./fixtures { add_run, diagnose, hungry_board, repaired, run, stocked }

// Everything drains 8% an hour, except in the freezer, and for the pair numbered 3.
fn diagnosis() -> Diagnosis {
  var history = List.filled(4, run(3, 3, 0, 12))
  for battery in 0..3 {
    for scanner in 0..3 {
      history.extend([run(battery, scanner, 0, 8), run(battery, scanner, 1, 12)])
    }
  }

  Diagnosis(history, stocked(0, 0).areas)
}

test "a pairing's average leaves out the cold" {
  found = pairings(diagnosis())
  expect found.size == 10
  expect found[(0, 1)].runs == 2 and found[(0, 1)].drain.is_near(8.0, 0.1)
  expect found[(3, 3)] == Pairing { drain: 12.0, runs: 4 }
}

test "twins are compared as one" {
  compared = without(diagnosis(), :battery(3))
  expect compared == without(diagnosis(), :scanner(3))
  expect compared.size == 4
    and compared[0].actual == 12.0
    and compared[0].otherwise.is_near(8.0, 0.1)
}

test "a repaired scanner's figures are of its runs since, and a battery's allow for the old drain" {
  var site = repaired(hungry_board(), 1)
  add_run(edit site, 0, 1, 40, 480)
  since = diagnose(site)
  expect pairings(since).keys().filter(pair => pair.1 == 1) == [(0, 1)]
  expect pairings(since)[(0, 1)] == Pairing { drain: 7.5, runs: 1 }
  expect without(since, :scanner(1)).map(it => it.actual) == [7.5]
  expect without(since, :battery(0)).all(it => it.otherwise.is_near(it.actual, 0.2))
}
