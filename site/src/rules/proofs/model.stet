// What it is for the model to treat two parts alike, and the lemmas that say when it does.
part of model

// Whether the two are given the same factor, and either can take the other's place in any
// prediction without changing it.
pub spec fn Model.treats_alike(self, a: Part, b: Part) -> Bool {
  (if @factor(a) returns first {
    if @factor(b) returns second { identical(first, second) }
  })
    and every with_a: List<Part> {
      every with_b: List<Part> {
        if is_exchange(with_a, with_b, a, b) { @predicts_alike(with_a, with_b) }
      }
    }
}

// Whether the lists differ only where the first has `a` and the second has `b`.
pub spec fn is_exchange(first: [Part], second: [Part], a: Part, b: Part) -> Bool {
  first.size == second.size
    and every i, part in first { second[i] == part or (part == a and second[i] == b) }
}

spec fn Model.predicts_alike(self, some_parts: [Part], others: [Part]) -> Bool {
  if @drain(some_parts) returns first {
    if @drain(others) returns second { identical(first, second) }
  }
}

pub proof fn a_pair_is_predicted_alike(
  clues: [Clue],
  areas: [Area],
  familiar: [AreaId],
  battery: BatteryId,
  scanner: ScannerId,
) {
  require ties.only_used_together(evidence.as_runs(clues), battery, scanner)
  claim if Model(clues, areas, familiar: familiar) returns model {
    model.treats_alike(:battery(battery), :scanner(scanner))
  }

  if Model(clues, areas, familiar: familiar) returns model {
    ties.a_pair_is_tied(clues, battery, scanner)
    prove if model.stand_ins.get(:battery(battery)) is some(found) {
      found == ties.stand_ins(clues, :battery(battery))
    }

    prove if model.stand_ins.get(:scanner(scanner)) is some(found) {
      found == ties.stand_ins(clues, :scanner(scanner))
    }

    same_stand_ins_are_treated_alike(model, :battery(battery), :scanner(scanner))
  }
}

pub proof fn untested_scanners_are_predicted_alike(
  clues: [Clue],
  areas: [Area],
  familiar: [AreaId],
  one: ScannerId,
  other: ScannerId,
) {
  require not ties.is_tested(clues, :scanner(one)) and not ties.is_tested(clues, :scanner(other))
  claim if Model(clues, areas, familiar: familiar) returns model {
    model.treats_alike(:scanner(one), :scanner(other))
  }
}

proof fn same_stand_ins_are_treated_alike(model: Model, a: Part, b: Part) {
  require a is not :area(_)
    and b is not :area(_)
    and model.stand_ins.get(a) == model.stand_ins.get(b)
  claim model.treats_alike(a, b)
}
