// The last word on who is blamed. The statistics only offer an opinion, and nothing that they say
// can single out a part that has never been seen without another. In a list of runs here, the
// newest is first.
import ./parts { BatteryId, Part, Run, ScannerId }

// One bad run may be a misread gauge.
const runs_to_blame = 2

pub type Verdict = untested | sound | unsure | blamed

// The parts that are at fault in some plausible explanation, and those that are in all of them.
pub data Opinion { doubted: List<Part>, convicted: List<Part> }

// Whether the two answer for just the same runs.
fn share_their_runs(runs: [Run], a: Part, b: Part) -> Bool {
  runs.all(run => run.counts_for(a) == run.counts_for(b))
}

// Whether the two have been in just the same runs. A repair may not have worked, so it doesn't
// count as having been apart.
pub fn never_apart(runs: [Run], a: Part, b: Part) -> Bool {
  runs.all(run => run.setup.has(a) == run.setup.has(b))
}

// Whether the part's runs are just those of this scanner, from one or more of its times between
// repairs. What the scanner did at other times can't tell them apart.
fn keeps_to(runs: [Run], part: Part, scanner: Part) -> Bool {
  if runs.any(run => run.setup.has(part) and not run.setup.has(scanner)) { return false }
  shared = runs.filter(run => run.setup.has(part)).map(run => run.scanner_part())
  shared.has(scanner) and runs.all(run => run.setup.has(part) or not shared.has(run.scanner_part()))
}

fn are_tied(runs: [Run], a: Part, b: Part) -> Bool {
  never_apart(runs, a, b) or keeps_to(runs, a, b) or keeps_to(runs, b, a)
}

// The part whose runs this one is judged by. That's itself, except that a repair doesn't split a
// pair: until the two have been apart, the scanner is still judged as it was.
pub fn judged_as(runs: [Run], part: Part) -> Part {
  if part is not :scanner(_) { return part }
  latest = runs.first_where(run => run.setup.has(part)) else return part
  as_it_was = latest.scanner_part()
  if are_tied(runs, :battery(latest.setup.battery), as_it_was) { as_it_was } else { part }
}

// Whether it has any runs to be judged by.
pub fn is_tested(runs: [Run], part: Part) -> Bool {
  claim if result {
    any run in runs { run.counts_for(part) or part == :scanner(run.setup.scanner) }
  }

  own = judged_as(runs, part)
  runs.any(run => run.counts_for(own))
}

// The other parts that this one has never been seen without, and that have never been seen without
// it.
pub fn twins(runs: [Run], part: Part) -> List<Part> {
  own = judged_as(runs, part)
  first = runs.first_where(run => run.counts_for(own)) else return []
  first.parts().filter(other => other != own and are_tied(runs, own, other)).map(other => {
    if judged_as(runs, other.equipment()) == other { other.equipment() } else { other }
  })
}

// The parts whose drain could be this one's. That's both halves, if it's half of a pair. The search
// tries a scanner and its area in each other's place by itself, unless a repair hides their tie.
pub fn stand_ins(runs: [Run], part: Part) -> List<Part> {
  own = judged_as(runs, part)
  first = runs.first_where(run => run.counts_for(own)) else return [own]
  (battery, area) = (Part.battery(first.setup.battery), Part.area(first.setup.area))
  scanner = first.scanner_part()
  var group: List<Part> = if are_tied(runs, battery, scanner) {
    [battery, scanner]
  } else {
    [scanner]
  }

  if are_tied(runs, scanner, area) and not share_their_runs(runs, scanner, area) {
    group.push(area)
  }

  if group.has(own) { group } else { [own] }
}

pub fn judge(runs: [Run], opinion: Opinion, part: Part) -> Verdict {
  spec times_used = runs.count(run => run.counts_for(judged_as(runs, part)))
  claim (result == :untested) == (times_used == 0)
  claim (result == :blamed)
    == (opinion.convicted.has(part) and times_used >= 2 and twins(runs, part).is_empty())

  own = judged_as(runs, part)
  first = runs.first_where(run => run.counts_for(own)) else return :untested
  used = runs.count(run => run.counts_for(own))
  if opinion.convicted.has(part) and used >= runs_to_blame and twins(runs, part).is_empty() {
    return :blamed
  }

  // Doubting one twin and clearing the other would be a way of blaming it.
  doubted = first.parts().filter(other => opinion.doubted.has(other))
  is_doubted =
    stand_ins(runs, part).any(half => doubted.any(other => share_their_runs(runs, half, other)))

  if is_doubted { :unsure } else { :sound }
}

pub spec fn only_used_together(runs: [Run], battery: BatteryId, scanner: ScannerId) -> Bool {
  every run in runs {
    (run.setup.battery == battery) == (run.setup.scanner == scanner)
  }
}

pub proof fn never_blamed_separately(
  runs: [Run],
  opinion: Opinion,
  battery: BatteryId,
  scanner: ScannerId,
) {
  require only_used_together(runs, battery, scanner)
  claim judge(runs, opinion, :battery(battery)) != :blamed
  claim judge(runs, opinion, :scanner(scanner)) != :blamed
  claim judge(runs, opinion, :battery(battery)) == judge(runs, opinion, :scanner(scanner))
}

pub proof fn a_pair_has_one_set_of_stand_ins(runs: [Run], battery: BatteryId, scanner: ScannerId) {
  require only_used_together(runs, battery, scanner)
  claim is_tested(runs, :battery(battery)) == is_tested(runs, :scanner(scanner))
  claim if is_tested(runs, :battery(battery)) {
    stand_ins(runs, :battery(battery)) == stand_ins(runs, :scanner(scanner))
  }
}

// Whether the battery or area has only been with this scanner, and no other has been with that from
// the repair before any of those runs to the repair after.
pub spec fn never_tried_apart(runs: [Run], part: Part, scanner: ScannerId) -> Bool {
  every own in runs {
    if own.setup.has(part) {
      own.setup.scanner == scanner and every run in runs {
        if run.setup.scanner == scanner and run.before_repair == own.before_repair {
          run.setup.has(part)
        }
      }
    }
  }
}

pub proof fn not_blamed_until_tried_apart(
  runs: [Run],
  opinion: Opinion,
  part: Part,
  scanner: ScannerId,
) {
  require part is :battery(_) | :area(_) and never_tried_apart(runs, part, scanner)
  claim judge(runs, opinion, part) != :blamed

  if runs.first_where(run => run.counts_for(part)) is some(first) {
    prove keeps_to(runs, part, first.scanner_part())
  }
}

// Whether its latest battery has been in no other scanner, and had this one to itself from one
// repair to the next.
pub spec fn is_half_of_a_pair(runs: [Run], scanner: ScannerId) -> Bool {
  runs.first_where(run => run.setup.scanner == scanner) is some(latest) and every run in runs {
    if run.setup.battery == latest.setup.battery {
      run.setup.scanner == scanner
    } else {
      run.setup.scanner != scanner or run.before_repair != latest.before_repair
    }
  }
}

pub proof fn untested_until_it_runs(runs: [Run], opinion: Opinion, scanner: ScannerId) {
  require every run in runs { not run.counts_for(:scanner(scanner)) }
  require not is_half_of_a_pair(runs, scanner)
  claim not is_tested(runs, :scanner(scanner))
  claim judge(runs, opinion, :scanner(scanner)) == :untested
}
