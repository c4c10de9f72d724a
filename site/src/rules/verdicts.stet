// The last word on who is blamed. The statistics only offer an opinion, and nothing that they say
// can single out a part that has never been seen without another. The newest clue is first.
import ./evidence { Clue, as_runs }
import ./opinion { Opinion }
import ./parts { BatteryId, Part, Run, ScannerId }
import ./ties

// One bad run may be a misread gauge.
const runs_to_blame = 2

pub type Verdict = untested | sound | unsure | blamed

pub fn judge(clues: [Clue], opinion: Opinion, part: Part) -> Verdict {
  spec times_used = clues.count(it => it.run.counts_for(ties.judged_as(clues, part)))
  claim (result == :untested) == (times_used == 0)
  claim (result == :blamed)
    == (opinion.convicted.has(part) and times_used >= 2 and ties.twins(clues, part).is_empty())

  own = ties.judged_as(clues, part)
  used = clues.count(it => it.run.counts_for(own))
  if used == 0 { return :untested }
  if opinion.convicted.has(part) and used >= runs_to_blame and ties.twins(clues, part).is_empty() {
    return :blamed
  }

  if ties.shares_a_doubt(clues, part, opinion.doubted) { :unsure } else { :sound }
}

pub proof fn never_blamed_separately(
  clues: [Clue],
  opinion: Opinion,
  battery: BatteryId,
  scanner: ScannerId,
) {
  require ties.only_used_together(as_runs(clues), battery, scanner)
  claim judge(clues, opinion, :battery(battery)) != :blamed
  claim judge(clues, opinion, :scanner(scanner)) != :blamed
  claim judge(clues, opinion, :battery(battery)) == judge(clues, opinion, :scanner(scanner))

  ties.a_pair_is_tied(clues, battery, scanner)
}

pub proof fn not_blamed_until_tried_apart(
  clues: [Clue],
  opinion: Opinion,
  part: Part,
  scanner: ScannerId,
) {
  require part is :battery(_) | :area(_) and ties.never_tried_apart(as_runs(clues), part, scanner)
  claim judge(clues, opinion, part) != :blamed

  ties.a_twin_until_tried_apart(clues, part, scanner)
}

// Whether its latest battery has been in no other scanner, and had this one to itself from one
// repair to the next.
pub spec fn is_half_of_a_pair(runs: [Run], scanner: ScannerId) -> Bool {
  runs.first_where(run => run.setup.scanner == scanner) is some(latest) and every run in runs {
    if run.setup.battery == latest.setup.battery {
      run.setup.scanner == scanner
    } else {
      run.setup.scanner != scanner or run.before_repair != latest.before_repair
    }
  }
}

pub proof fn untested_until_it_runs(clues: [Clue], opinion: Opinion, scanner: ScannerId) {
  require every clue in clues { not clue.run.counts_for(:scanner(scanner)) }
  require not is_half_of_a_pair(as_runs(clues), scanner)
  claim not ties.is_tested(clues, :scanner(scanner))
  claim judge(clues, opinion, :scanner(scanner)) == :untested
}
