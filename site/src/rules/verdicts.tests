import ./fixtures { run }

const against_battery = Opinion { doubted: [:battery(0)], convicted: [:battery(0)] }

fn as_clues(runs: [Run]) -> List<Clue> { runs.map(run => Clue { run }) }

test "an opinion can't blame one of a pair that has never been apart" {
  clues = as_clues([run(0, 0, 0, 16), run(0, 0, 0, 16), run(1, 1, 0, 8)])
  expect ties.twins(clues, :battery(0)) == [:scanner(0)]
  expect judge(clues, against_battery, :battery(0)) == :unsure
  expect judge(clues, against_battery, :scanner(0)) == :unsure
  expect judge(clues, against_battery, :battery(1)) == :sound
  expect judge(clues, against_battery, :battery(2)) == :untested
}

test "once they've been apart, it can" {
  clues = as_clues([run(0, 0, 0, 16), run(0, 1, 0, 16), run(1, 1, 0, 8)])
  expect judge(clues, against_battery, :battery(0)) == :blamed
  expect judge(clues, against_battery, :scanner(0)) == :sound
}

test "one run is too few to blame" {
  clues = as_clues([run(0, 0, 0, 16), run(1, 0, 0, 8)])
  expect judge(clues, against_battery, :battery(0)) == :unsure
}
