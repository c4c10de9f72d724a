// Which parts have never been apart, so that the runs can't say which of them adds a drain. The
// newest clue is first.
//
// `tie_between` alone decides that. What to call depends on what the answer is for:
// - `twins`, to tell someone what a part can't be told from, or to keep it from being blamed.
// - `stand_ins`, to predict a part's drain.
// - `judged_as`, to find the runs that a part's verdict rests on.
import ./evidence { Clue, as_runs }
import ./parts { BatteryId, Part, Run, ScannerId }

part proofs/ties

// Two parts have an `exact` tie if they answer for just the same runs. A repair hides a tie from
// the statistics, which take the scanner for a new part, but it doesn't end it.
type Tie = apart | exact | hidden_by_a_repair

// The two are parts of one run.
fn tie_between(clues: [Clue], a: Part, b: Part) -> Tie {
  if clues.all(it => it.run.counts_for(a) == it.run.counts_for(b)) { return :exact }
  if keeps_to(clues, a, b) or keeps_to(clues, b, a) { :hidden_by_a_repair } else { :apart }
}

// Whether the part's runs are just those of this scanner, from one or more of its times between
// repairs. What the scanner did at other times can't tell them apart.
fn keeps_to(clues: [Clue], part: Part, scanner: Part) -> Bool {
  if clues.any(it => it.run.setup.has(part) and not it.run.setup.has(scanner)) { return false }
  shared = clues.filter(it => it.run.setup.has(part)).map(it => it.run.scanner_part())
  shared.has(scanner)
    and clues.all(it => it.run.setup.has(part) or not shared.has(it.run.scanner_part()))
}

fn latest_run(clues: [Clue], part: Part) -> Run? {
  clues.first_where(it => it.run.counts_for(part))?.run
}

// The part whose runs this one is judged by. That's itself, except that a repair doesn't split a
// pair: until the two have been apart, the scanner is still judged as it was.
pub fn judged_as(clues: [Clue], part: Part) -> Part {
  if part is not :scanner(_) { return part }
  latest = clues.first_where(it => it.run.setup.has(part))?.run else return part
  as_it_was = latest.scanner_part()
  is_paired = tie_between(clues, :battery(latest.setup.battery), as_it_was) != :apart
  if is_paired { as_it_was } else { part }
}

// The reverse of `judged_as`: a scanner that's still judged as it was goes by its own name.
fn known_as(clues: [Clue], part: Part) -> Part {
  if judged_as(clues, part.equipment()) == part { part.equipment() } else { part }
}

// Whether it has any runs to be judged by.
pub fn is_tested(clues: [Clue], part: Part) -> Bool {
  claim if result {
    any it in clues {
      it.run.counts_for(part) or part == :scanner(it.run.setup.scanner)
    }
  }

  own = judged_as(clues, part)
  clues.any(it => it.run.counts_for(own))
}

// The other parts that this one has never been apart from.
pub fn twins(clues: [Clue], part: Part) -> List<Part> {
  own = judged_as(clues, part)
  latest = latest_run(clues, own) else return []
  latest.parts()
    .filter(other => other != own and tie_between(clues, own, other) != :apart)
    .map(other => known_as(clues, other))
}

// These parts and their twins, as far as they're worth asking about. Nothing can be done about a
// scanner as it was, so that's kept only where another part would be singled out without it.
pub fn with_twins(clues: [Clue], parts: [Part]) -> List<Part> {
  all = Set.of(parts.flat_map(part => [part] + twins(clues, part))).keys()
  all.filter(part => part is not :former(_, _) or is_a_twin(clues, part))
}

fn is_a_twin(clues: [Clue], part: Part) -> Bool {
  latest = latest_run(clues, part) else return false
  latest.parts().any(other => other != part and twins(clues, other).has(part))
}

// The parts whose drain could be this one's. That's both halves, if it's half of a pair. The search
// tries a scanner and its area in each other's place by itself, unless their tie is hidden.
pub fn stand_ins(clues: [Clue], part: Part) -> List<Part> {
  own = judged_as(clues, part)
  latest = latest_run(clues, own) else return [own]
  (battery, area) = (Part.battery(latest.setup.battery), Part.area(latest.setup.area))
  scanner = latest.scanner_part()
  var group: List<Part> = [scanner]
  if tie_between(clues, battery, scanner) != :apart { group = [battery, scanner] }
  if tie_between(clues, scanner, area) == :hidden_by_a_repair { group.push(area) }
  if group.has(own) { group } else { [own] }
}

// The stand-ins of each part that has runs to be judged by.
pub fn all_stand_ins(clues: [Clue]) -> Map<Part, List<Part>> {
  claim every part, found in result { found == stand_ins(clues, part) }
  claim every part: Part { result.has(part) == is_tested(clues, part) }

  named = parts_named(clues)
  prove every part: Part { named.has(part) or not is_tested(clues, part) }
  var found = Map<Part, List<Part>>()
  for part in named {
    invariant every other: Part {
      found.has(other) == (named.has(other) and not _rest.has(other) and is_tested(clues, other))
    }

    if is_tested(clues, part) { found[part] = stand_ins(clues, part) }
  }

  found
}

// A repaired scanner is there as it is now, as well as how it was.
fn parts_named(clues: [Clue]) -> Set<Part> {
  claim every part: Part {
    result.has(part) == any it in clues {
      it.run.counts_for(part) or part == :scanner(it.run.setup.scanner)
    }
  }

  var named = Set<Part>()
  for clue in clues {
    for part in clue.run.parts() { named.add(part) }
    named.add(:scanner(clue.run.setup.scanner))
  }

  named
}

// Whether a doubt about any of those parts has to fall on this one too. Doubting one twin and
// clearing the other would be a way of blaming it.
pub fn shares_a_doubt(clues: [Clue], part: Part, doubted: [Part]) -> Bool {
  latest = latest_run(clues, judged_as(clues, part)) else return false
  nearby = latest.parts().filter(other => doubted.has(other))
  not nearby.is_empty() and stand_ins(clues, part).any(stand_in => {
    nearby.any(other => tie_between(clues, stand_in, other) == :exact)
  })
}
