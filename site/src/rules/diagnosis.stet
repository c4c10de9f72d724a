// What a warehouse's history says about each of its parts.
import ./evidence { Clue, as_runs }
import ./hindsight
import ./model { Drain, Model }
import ./opinion { Opinion }
import ./parts { Area, BatteryId, Part, Run, ScannerId }
import ./precautions { Precaution }
import ./ties
import ./verdicts { Verdict }

pub type Diagnosis {
  pub readonly model: Model,
  pub readonly precautions: Map<Part, Precaution>,
  opinion: Opinion,
}

pub fn Diagnosis.new(history: [Run], areas: [Area]) -> Diagnosis {
  claim every clue in result.model.clues {
    history.has(clue.run) and evidence.is_measurable(clue.run)
  }

  claim every part: Part {
    identical(result.precautions.get(part), precautions.find(history, result.model, part))
  }

  clues = hindsight.gather(history, areas)
  model = Model(clues, areas, familiar: evidence.familiar_areas(history))
  Diagnosis {
    precautions: precautions.find_all(history, model),
    opinion: Opinion(model.fit),
    model,
  }
}

// The drain that plans go by. It's the model's, with the largest of the parts' allowances.
pub fn Diagnosis.planned_drain(self, parts: [Part]) -> Drain {
  claim if @model.drain(parts) returns learned {
    identical(result.cautious, learned.cautious * @allowance_for(parts))
  }

  @model.drain(parts).times(@allowance_for(parts))
}

fn Diagnosis.allowance_for(self, parts: [Part]) -> F64 {
  largest(parts.map(part => @allowance(part)))
}

fn Diagnosis.allowance(self, part: Part) -> F64 { @precautions.get(part)?.times else 1.0 }

fn largest(allowances: [F64]) -> F64 {
  claim result >= 1.0
  claim every allowance in allowances { not (allowance > result) }

  var most = 1.0
  for allowance in allowances {
    if allowance > most { most = allowance }
  }

  most
}

pub fn Diagnosis.verdict(self, part: Part) -> Verdict {
  verdicts.judge(@model.clues, @opinion, part)
}

pub fn Diagnosis.clues_of(self, part: Part) -> List<Clue> {
  claim if part is :scanner(id) {
    every clue in result { is_since_repair(clue.run, id) }
  }

  // None of a scanner's recent runs since its repair is left out, even if two of them read alike.
  claim if part is :scanner(id) {
    identical(
      result.filter(clue => clue.shares.is_empty()),
      @model.clues.filter(clue => clue.shares.is_empty() and is_since_repair(clue.run, id)),
    )
  }

  @model.clues.filter(clue => clue.speaks_for(part))
}

pub fn Diagnosis.runs_of(self, part: Part) -> List<Run> { @clues_of(part).map(clue => clue.run) }

pub fn Diagnosis.twins(self, part: Part) -> List<Part> { ties.twins(@model.clues, part) }

// That's so of half of a pair that hasn't run since its repair.
pub fn Diagnosis.is_judged_as_it_was(self, part: Part) -> Bool {
  ties.judged_as(@model.clues, part) != part
}

// A fault that has been repaired isn't among them.
pub fn Diagnosis.blamed(self) -> List<Part> {
  claim every part in result { part is not :former(_, _) and @verdict(part) == :blamed }

  @opinion.convicted
    .filter(part => part is not :former(_, _) and @verdict(part) == :blamed)
    .sorted_by(part => part.rank())
}

// The parts whose diagnosis is unsure, in groups that could be taking the blame for one another.
pub fn Diagnosis.questions(self) -> List<List<Part>> {
  var groups = List<List<Part>>()
  for part in ties.with_twins(@model.clues, @opinion.doubted) {
    if @verdict(part) != :unsure { continue }
    own_runs = @runs_behind(part)
    var joined: List<Part> = [part], others = List<List<Part>>()
    for group in groups {
      is_linked = group.any(other => @mostly_together(own_runs, other))
      if is_linked { joined.extend(group) } else { others.push(group) }
    }

    groups = others + [joined.sorted_by(it => it.rank())]
  }

  groups.sorted_by(group => group[0].rank())
}

// Whether over half of one part's runs were with the other part, or the other way round.
fn Diagnosis.mostly_together(self, runs: [Run], other: Part) -> Bool {
  if not runs.any(run => run.setup.has(other)) { return false }
  others = @runs_behind(other)
  2 * runs.count(run => others.has(run)) > min(runs.size, others.size)
}

// The runs that its verdict rests on.
fn Diagnosis.runs_behind(self, part: Part) -> List<Run> {
  @runs_of(ties.judged_as(@model.clues, part))
}

// The rule about pairs holds from the saved history right through to the verdicts that are shown.
pub proof fn a_pair_gets_one_verdict(
  history: [Run],
  areas: [Area],
  battery: BatteryId,
  scanner: ScannerId,
) {
  require ties.only_used_together(history, battery, scanner)
  claim if Diagnosis(history, areas) returns diagnosis {
    diagnosis.verdict(:battery(battery)) == diagnosis.verdict(:scanner(scanner))
      and diagnosis.verdict(:battery(battery)) != :blamed
  }

  if Diagnosis(history, areas) returns diagnosis {
    verdicts.never_blamed_separately(diagnosis.model.clues, diagnosis.opinion, battery, scanner)
  }
}

// Nor do the predictions, which the plan and the trials go by, put the drain on one half.
pub proof fn a_pair_gets_one_forecast(
  history: [Run],
  areas: [Area],
  battery: BatteryId,
  scanner: ScannerId,
) {
  require ties.only_used_together(history, battery, scanner)
  claim if Diagnosis(history, areas) returns diagnosis {
    diagnosis.model.treats_alike(:battery(battery), :scanner(scanner))
      and diagnosis.plans_alike(:battery(battery), :scanner(scanner))
  }

  if Diagnosis(history, areas) returns diagnosis {
    familiar = evidence.familiar_areas(history)
    model.a_pair_is_predicted_alike(diagnosis.model.clues, areas, familiar, battery, scanner)
    precautions.a_pair_gets_one_precaution(history, diagnosis.model, battery, scanner)
    same_allowances_are_planned_alike(diagnosis, :battery(battery), :scanner(scanner))
  }
}

proof fn same_allowances_are_planned_alike(diagnosis: Diagnosis, a: Part, b: Part) {
  require diagnosis.model.treats_alike(a, b)
  require identical(diagnosis.precautions.get(a), diagnosis.precautions.get(b))
  claim diagnosis.plans_alike(a, b)
}

// Whether either can take the other's place without changing any drain that's planned.
spec fn Diagnosis.plans_alike(self, a: Part, b: Part) -> Bool {
  every with_a: List<Part> {
    every with_b: List<Part> {
      if model.is_exchange(with_a, with_b, a, b) and @planned_drain(with_a) returns first {
        if @planned_drain(with_b) returns second { identical(first, second) }
      }
    }
  }
}

// Whatever a scanner does after a repair, or did before one, can't show whose the drain was
// between.
pub proof fn nothing_is_blamed_across_a_repair(
  history: [Run],
  areas: [Area],
  part: Part,
  scanner: ScannerId,
) {
  require part is :battery(_) | :area(_) and ties.never_tried_apart(history, part, scanner)
  claim if Diagnosis(history, areas) returns diagnosis { diagnosis.verdict(part) != :blamed }

  if Diagnosis(history, areas) returns diagnosis {
    verdicts.not_blamed_until_tried_apart(diagnosis.model.clues, diagnosis.opinion, part, scanner)
  }
}

// A battery or a scanner whose latest run was fast is never planned as if it hadn't been.
pub proof fn a_fast_run_is_allowed_for(
  history: [Run],
  areas: [Area],
  at: Size,
  part: Part,
  parts: [Part],
) {
  require part is :battery(_) | :scanner(_) and parts.has(part)
  require precautions.is_latest(history, at, part)
  claim if Diagnosis(history, areas) returns diagnosis {
    if precautions.times_expected(history[at], diagnosis.model) returns times {
      if times >= 1.2 {
        diagnosis.allowance_for(parts) >= times
          or (diagnosis.allowance_for(parts) >= 3.0
            and (part is :scanner(_)
              or ties.only_used_together(
                as_runs(diagnosis.model.clues),
                history[at].setup.battery,
                history[at].setup.scanner,
              )))
      }
    }
  }

  if Diagnosis(history, areas) returns diagnosis {
    precautions.goes_by_the_latest_run(history, diagnosis.model, at, part)
    prove not (diagnosis.allowance(part) > diagnosis.allowance_for(parts))
  }
}

spec fn is_since_repair(run: Run, scanner: ScannerId) -> Bool {
  run.setup.scanner == scanner and run.before_repair is none
}

// However bad its earlier runs were, it takes two since its latest repair to call a scanner Hungry.
pub proof fn only_hungry_for_runs_since_a_repair(
  history: [Run],
  areas: [Area],
  scanner: ScannerId,
) {
  claim if Diagnosis(history, areas) returns diagnosis {
    diagnosis.verdict(:scanner(scanner)) != :blamed
      or diagnosis.model.clues.count(clue => is_since_repair(clue.run, scanner)) >= 2
  }
}

// Until it has had a run, a repaired scanner that isn't half of a pair is Untested. It's planned
// just as a new one is, unless its latest run was fast.
pub proof fn a_repair_starts_afresh(
  history: [Run],
  areas: [Area],
  repaired: ScannerId,
  added: ScannerId,
) {
  require every run in history {
    not is_since_repair(run, repaired) and run.setup.scanner != added
  }

  claim if Diagnosis(history, areas) returns diagnosis {
    verdicts.is_half_of_a_pair(as_runs(diagnosis.model.clues), repaired)
      or (diagnosis.verdict(:scanner(repaired)) == :untested
        and (diagnosis.plans_alike(:scanner(repaired), :scanner(added))
          or precautions.last_ran_fast(history, diagnosis.model, :scanner(repaired))))
  }

  if Diagnosis(history, areas) returns diagnosis {
    precautions.is_only_for_a_fast_run(history, diagnosis.model, :scanner(repaired))
    if verdicts.is_half_of_a_pair(as_runs(diagnosis.model.clues), repaired) { return }
    verdicts.untested_until_it_runs(diagnosis.model.clues, diagnosis.opinion, repaired)
    if not diagnosis.precautions.has(:scanner(repaired)) {
      familiar = evidence.familiar_areas(history)
      model.untested_scanners_are_predicted_alike(
        diagnosis.model.clues, areas, familiar, repaired, added,
      )
      same_allowances_are_planned_alike(diagnosis, :scanner(repaired), :scanner(added))
    }
  }
}
