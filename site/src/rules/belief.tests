const unit = Bell { mean: 0.0, variance: 1.0 }

fn is_close(a: Bell, b: Bell) -> Bool {
  (a.mean - b.mean).abs() < 1e-9 and (a.variance - b.variance).abs() < 1e-9
}

fn measured(take terms: List<Size>, mean: F64) -> Measurement {
  Measurement { terms, sum: Bell { mean, variance: 1.0 } }
}

test "a measurement as sure as the prior moves the belief halfway" {
  belief = Belief([unit], [measured([0], 4.0)])
  expect is_close(belief.term(0), Bell { mean: 2.0, variance: 0.5 })
}

test "two terms that are only seen together share what's measured" {
  belief = Belief([unit, unit], [measured([0, 1], 3.0)])
  expect is_close(belief.term(0), Bell { mean: 1.0, variance: 2.0 / 3.0 })
  expect is_close(belief.term(1), belief.term(0))
  expect is_close(belief.sum([0, 1]), Bell { mean: 2.0, variance: 2.0 / 3.0 })
}

test "the support for a prior is the ratio of the measurement's likelihoods" {
  // The measurement has a variance of 2 about 0 under the first prior, and 4 about 3 under this.
  wide = Bell { mean: 3.0, variance: 3.0 }
  expected = (-1.0 / 8.0 - F64(4).ln() / 2.0) - (-16.0 / 4.0 - F64(2).ln() / 2.0)
  expect (Belief([unit], [measured([0], 4.0)]).support_for(0, unit, wide) - expected).abs() < 1e-9
}

test "changing a prior agrees with fitting again" (sums: List<(Bool, Bool, i8)>) {
  measurements = sums.map(((first, second, mean)) => {
    measured([0, if first { 1 } else { 2 }, if second { 3 } else { 4 }], F64(mean))
  })

  wide = Bell { mean: 3.0, variance: 5.0 }
  var changed = Belief([unit, unit, unit, unit, unit], measurements)
  changed.change_prior(2, unit, wide)
  changed.change_prior(4, unit, wide)
  if each(false, true) { changed.consolidate() }

  refitted = Belief([unit, unit, wide, unit, wide], measurements)
  for term in 0..5 {
    expect is_close(changed.sum([term, 3]), refitted.sum([term, 3]))
    expect is_close(changed.term(term), refitted.term(term))
  }
}

test "changing or leaving out a measurement agrees with fitting again" (sums: List<(Bool, i8)>) {
  priors = List.filled(3, unit)
  others = sums.map(((first, mean)) => measured([0, if first { 1 } else { 2 }], F64(mean)))
  var last = measured([0, 1], 5.0)
  var belief = Belief(priors, others + [last])
  without = Belief(priors, others).sum([0, 2])
  expect (belief.mean_without(last, [0, 2]) - without.mean).abs() < 1e-9

  belief.remeasure(edit last, -3.0)
  expect is_close(belief.sum([0, 2]), Belief(priors, others + [measured([0, 1], -3.0)]).sum([0, 2]))
}
