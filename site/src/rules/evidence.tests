import ./fixtures { run }
import ./hindsight

fn gather(history: [Run]) -> List<Run> {
  hindsight.gather(history, [parts.Area { name: "Dry" }]).map(clue => clue.run)
}

test "a run that's too short or too shallow doesn't count" {
  good = Run { ..run(0, 0, 0, 1), minutes: 30 }
  expect gather([Run { ..good, minutes: 29 }, good, Run { ..good, charge_back: 96 }]) == [good]
  expect drain_of(good) == 10.0
}

test "only a battery's latest twelve runs count, and they don't push out another's one run" {
  var history: List<Run> = [run(1, 0, 0, 8)]
  for drain in 1..=14 { history.push(run(0, 0, 0, drain)) }
  drains = gather(history).map(it => drain_of(it).to_int_clamped())
  expect drains == [14, 13, 12, 11, 10, 9, 8, 7, 6, 5, 4, 3, 8]
}
