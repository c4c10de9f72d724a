// What the claims mean by never having been apart, and the lemmas that ties.stet agrees.
part of ties

pub spec fn only_used_together(runs: [Run], battery: BatteryId, scanner: ScannerId) -> Bool {
  every run in runs {
    (run.setup.battery == battery) == (run.setup.scanner == scanner)
  }
}

pub proof fn a_pair_is_tied(clues: [Clue], battery: BatteryId, scanner: ScannerId) {
  require only_used_together(as_runs(clues), battery, scanner)
  claim is_tested(clues, :battery(battery)) == is_tested(clues, :scanner(scanner))
  claim if is_tested(clues, :battery(battery)) {
    stand_ins(clues, :battery(battery)) == stand_ins(clues, :scanner(scanner))
  }

  claim if is_tested(clues, :battery(battery)) {
    not twins(clues, :battery(battery)).is_empty()
      and not twins(clues, :scanner(scanner)).is_empty()
  }

  claim every doubted: List<Part> {
    shares_a_doubt(clues, :battery(battery), doubted)
      == shares_a_doubt(clues, :scanner(scanner), doubted)
  }

  prove every clue in clues {
    (clue.run.setup.battery == battery) == (clue.run.setup.scanner == scanner)
  }

  // The two have the same latest run, and the scanner is judged as it was then.
  if latest_run(clues, :battery(battery)) is some(latest) {
    prove keeps_to(clues, :battery(battery), latest.scanner_part())
    prove judged_as(clues, :scanner(scanner)) == latest.scanner_part()
    prove latest_run(clues, latest.scanner_part()) == latest
  }
}

// Whether the battery or area has only been with this scanner, and no other has been with that from
// the repair before any of those runs to the repair after.
pub spec fn never_tried_apart(runs: [Run], part: Part, scanner: ScannerId) -> Bool {
  every own in runs {
    if own.setup.has(part) {
      own.setup.scanner == scanner and every run in runs {
        if run.setup.scanner == scanner and run.before_repair == own.before_repair {
          run.setup.has(part)
        }
      }
    }
  }
}

pub proof fn a_twin_until_tried_apart(clues: [Clue], part: Part, scanner: ScannerId) {
  require part is :battery(_) | :area(_) and never_tried_apart(as_runs(clues), part, scanner)
  claim if is_tested(clues, part) { not twins(clues, part).is_empty() }

  if latest_run(clues, part) is some(latest) { prove keeps_to(clues, part, latest.scanner_part()) }
}
