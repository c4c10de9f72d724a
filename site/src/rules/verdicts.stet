// The last word on who is blamed. The statistics only offer an opinion, and nothing that they say
// can single out a part that has never been seen without another. The newest clue is first.
import ./evidence { Clue, as_runs }
import ./parts { BatteryId, Part, Run, ScannerId }

// One bad run may be a misread gauge.
const runs_to_blame = 2

pub type Verdict = untested | sound | unsure | blamed

// The parts that are at fault in some plausible explanation, and those that are in all of them.
pub data Opinion { doubted: List<Part>, convicted: List<Part> }

// Whether the two answer for just the same runs.
fn share_their_runs(clues: [Clue], a: Part, b: Part) -> Bool {
  clues.all(it => it.run.counts_for(a) == it.run.counts_for(b))
}

// Whether the two have been in just the same runs. A repair may not have worked, so it doesn't
// count as having been apart.
fn never_apart(clues: [Clue], a: Part, b: Part) -> Bool {
  clues.all(it => it.run.setup.has(a) == it.run.setup.has(b))
}

// Whether the part's runs are just those of this scanner, from one or more of its times between
// repairs. What the scanner did at other times can't tell them apart.
fn keeps_to(clues: [Clue], part: Part, scanner: Part) -> Bool {
  if clues.any(it => it.run.setup.has(part) and not it.run.setup.has(scanner)) { return false }
  shared = clues.filter(it => it.run.setup.has(part)).map(it => it.run.scanner_part())
  shared.has(scanner)
    and clues.all(it => it.run.setup.has(part) or not shared.has(it.run.scanner_part()))
}

fn are_tied(clues: [Clue], a: Part, b: Part) -> Bool {
  never_apart(clues, a, b) or keeps_to(clues, a, b) or keeps_to(clues, b, a)
}

// The part whose runs this one is judged by. That's itself, except that a repair doesn't split a
// pair: until the two have been apart, the scanner is still judged as it was.
pub fn judged_as(clues: [Clue], part: Part) -> Part {
  if part is not :scanner(_) { return part }
  latest = clues.first_where(it => it.run.setup.has(part))?.run else return part
  as_it_was = latest.scanner_part()
  if are_tied(clues, :battery(latest.setup.battery), as_it_was) { as_it_was } else { part }
}

// Whether it has any runs to be judged by.
pub fn is_tested(clues: [Clue], part: Part) -> Bool {
  claim if result {
    any it in clues {
      it.run.counts_for(part) or part == :scanner(it.run.setup.scanner)
    }
  }

  own = judged_as(clues, part)
  clues.any(it => it.run.counts_for(own))
}

// The other parts that this one has never been seen without, and that have never been seen without
// it.
pub fn twins(clues: [Clue], part: Part) -> List<Part> {
  own = judged_as(clues, part)
  first = clues.first_where(it => it.run.counts_for(own))?.run else return []
  first.parts().filter(other => other != own and are_tied(clues, own, other)).map(other => {
    if judged_as(clues, other.equipment()) == other { other.equipment() } else { other }
  })
}

// The parts whose drain could be this one's. That's both halves, if it's half of a pair. The search
// tries a scanner and its area in each other's place by itself, unless a repair hides their tie.
pub fn stand_ins(clues: [Clue], part: Part) -> List<Part> {
  own = judged_as(clues, part)
  first = clues.first_where(it => it.run.counts_for(own))?.run else return [own]
  (battery, area) = (Part.battery(first.setup.battery), Part.area(first.setup.area))
  scanner = first.scanner_part()
  var group: List<Part> = if are_tied(clues, battery, scanner) {
    [battery, scanner]
  } else {
    [scanner]
  }

  if are_tied(clues, scanner, area) and not share_their_runs(clues, scanner, area) {
    group.push(area)
  }

  if group.has(own) { group } else { [own] }
}

pub fn judge(clues: [Clue], opinion: Opinion, part: Part) -> Verdict {
  spec times_used = clues.count(it => it.run.counts_for(judged_as(clues, part)))
  claim (result == :untested) == (times_used == 0)
  claim (result == :blamed)
    == (opinion.convicted.has(part) and times_used >= 2 and twins(clues, part).is_empty())

  own = judged_as(clues, part)
  first = clues.first_where(it => it.run.counts_for(own))?.run else return :untested
  used = clues.count(it => it.run.counts_for(own))
  if opinion.convicted.has(part) and used >= runs_to_blame and twins(clues, part).is_empty() {
    return :blamed
  }

  // Doubting one twin and clearing the other would be a way of blaming it.
  doubted = first.parts().filter(other => opinion.doubted.has(other))
  is_doubted =
    stand_ins(clues, part).any(half => doubted.any(other => share_their_runs(clues, half, other)))

  if is_doubted { :unsure } else { :sound }
}

pub spec fn only_used_together(runs: [Run], battery: BatteryId, scanner: ScannerId) -> Bool {
  every run in runs {
    (run.setup.battery == battery) == (run.setup.scanner == scanner)
  }
}

pub proof fn never_blamed_separately(
  clues: [Clue],
  opinion: Opinion,
  battery: BatteryId,
  scanner: ScannerId,
) {
  require only_used_together(as_runs(clues), battery, scanner)
  claim judge(clues, opinion, :battery(battery)) != :blamed
  claim judge(clues, opinion, :scanner(scanner)) != :blamed
  claim judge(clues, opinion, :battery(battery)) == judge(clues, opinion, :scanner(scanner))
}

pub proof fn a_pair_has_one_set_of_stand_ins(
  clues: [Clue],
  battery: BatteryId,
  scanner: ScannerId,
) {
  require only_used_together(as_runs(clues), battery, scanner)
  claim is_tested(clues, :battery(battery)) == is_tested(clues, :scanner(scanner))
  claim if is_tested(clues, :battery(battery)) {
    stand_ins(clues, :battery(battery)) == stand_ins(clues, :scanner(scanner))
  }
}

// Whether the battery or area has only been with this scanner, and no other has been with that from
// the repair before any of those runs to the repair after.
pub spec fn never_tried_apart(runs: [Run], part: Part, scanner: ScannerId) -> Bool {
  every own in runs {
    if own.setup.has(part) {
      own.setup.scanner == scanner and every run in runs {
        if run.setup.scanner == scanner and run.before_repair == own.before_repair {
          run.setup.has(part)
        }
      }
    }
  }
}

pub proof fn not_blamed_until_tried_apart(
  clues: [Clue],
  opinion: Opinion,
  part: Part,
  scanner: ScannerId,
) {
  require part is :battery(_) | :area(_) and never_tried_apart(as_runs(clues), part, scanner)
  claim judge(clues, opinion, part) != :blamed

  if clues.first_where(it => it.run.counts_for(part))?.run is some(first) {
    prove keeps_to(clues, part, first.scanner_part())
  }
}

// Whether its latest battery has been in no other scanner, and had this one to itself from one
// repair to the next.
pub spec fn is_half_of_a_pair(runs: [Run], scanner: ScannerId) -> Bool {
  runs.first_where(run => run.setup.scanner == scanner) is some(latest) and every run in runs {
    if run.setup.battery == latest.setup.battery {
      run.setup.scanner == scanner
    } else {
      run.setup.scanner != scanner or run.before_repair != latest.before_repair
    }
  }
}

pub proof fn untested_until_it_runs(clues: [Clue], opinion: Opinion, scanner: ScannerId) {
  require every clue in clues { not clue.run.counts_for(:scanner(scanner)) }
  require not is_half_of_a_pair(as_runs(clues), scanner)
  claim not is_tested(clues, :scanner(scanner))
  claim judge(clues, opinion, :scanner(scanner)) == :untested
}
