// The runs behind a diagnosis, arranged so that a person can check it by eye.
import ./diagnosis { Diagnosis }
import ./evidence
import ./parts { BatteryId, Part, Run, ScannerId }

// A battery and a scanner's average drain together, in percent an hour.
pub data Pairing { drain: F64, runs: Int }

// The drain of an area that's been blamed is taken out, so that it doesn't hide the other patterns.
// A scanner's runs from before a repair are left out.
pub fn pairings(diagnosis: Diagnosis) -> Map<(BatteryId, ScannerId), Pairing> {
  blamed = diagnosis.blamed()
  var found = Map<(BatteryId, ScannerId), Pairing>()
  for clue in diagnosis.model.clues {
    run = clue.run
    is_of_either =
      clue.speaks_for(:battery(run.setup.battery)) or clue.speaks_for(run.scanner_part())
    if run.before_repair is not none or not is_of_either { continue }
    area = Part.area(run.setup.area)
    factor = if blamed.has(area) { diagnosis.model.factor(area)?.middle() else 1.0 } else { 1.0 }
    edit pairing =
      found.get_or_insert((run.setup.battery, run.setup.scanner), Pairing { drain: 0.0, runs: 0 })
    pairing.runs += 1
    pairing.drain += (evidence.drain_of(run) / factor - pairing.drain) / F64(pairing.runs)
  }

  found
}

// A run's drain, and what it would likely have been with something ordinary in a part's place.
pub data Comparison { run: Run, actual: F64, otherwise: F64 }

// A part's twins are replaced along with it, since the runs can't speak of one without the other.
pub fn without(diagnosis: Diagnosis, part: Part) -> List<Comparison> {
  replaced = [part] + diagnosis.twins(part).map(twin => twin.equipment())
  diagnosis.clues_of(part).map(clue => {
    run = clue.run
    others = run.parts().filter(other => not replaced.has(other.equipment()))
    Comparison {
      run,
      actual: evidence.drain_of(run),
      otherwise: diagnosis.model.expected(clue, others),
    }
  })
}
