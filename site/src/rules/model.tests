import random
import ./fixtures { run }

test "a prediction is within a percent of the worst of all the explanations" (seed: u32) {
  // There are many pairs, some of which are fast, and a few runs that split them.
  var rng = random.new(seed), runs = List<Run>()
  pairs = 2 + rng.below(40)
  for id in 0..pairs {
    runs.push(run(id, id, 0, 8 + rng.below(2) + 4 * (rng.below(3) / 2)))
  }

  for _ in 0..rng.below(10) {
    runs.push(run(rng.below(pairs), rng.below(pairs), 0, 8 + rng.below(5)))
  }

  model = Model(runs.map(run => Clue { run }), [Area { name: "Dry" }])
  parts: List<Part> = [:battery(rng.below(pairs)), :scanner(rng.below(pairs)), :area(0)]
  var worst = 0.0
  for battery in ties.stand_ins(model.clues, parts[0]) {
    for scanner in ties.stand_ins(model.clues, parts[1]) {
      if battery == scanner { continue }
      for it in model.fit.explanations {
        bell = it.belief.sum([
          0,
          model.fit.terms[battery],
          model.fit.terms[scanner],
          model.fit.terms[parts[2]],
        ])
        worst = max(worst, (bell.mean + 1.3 * (bell.variance + model.fit.scatter).sqrt()).exp())
      }
    }
  }

  expect 0.99 * worst < model.drain(parts).cautious < 1.000001 * worst
}
