import ../rules/parts { Part }
import ../rules/trials
import ../rules/units { day }
import ../rules/warehouse { Settings }
import ./sample

fn names(site: Warehouse, parts: [Part]) -> Text { parts.map(it => site.name_of(it)).join(" ") }

test "the sample opens with some faults found, and two questions" {
  site = sample.warehouse()
  diagnosis = Diagnosis(site.runs, site.areas)
  expect names(site, diagnosis.blamed()) == "B-04 B-15 B-18 S-3 Freezer"
  expect diagnosis.questions().map(it => names(site, it)) == ["B-09 S-6", "S-8 Chiller"]
}

test "a day of the suggested swaps finds every planted fault, and nothing else" {
  var site = sample.warehouse()
  questions = trials.questions(site, Diagnosis(site.runs, site.areas))
  site.set_trials(questions.flat_map(it => it.trials).map(it => it.setup))
  work(edit site, sample.opening_time, sample.opening_time + day)

  diagnosis = Diagnosis(site.runs, site.areas)
  expect diagnosis.blamed() == truth.faults.map(it => it.0)
  expect diagnosis.questions().is_empty() and trials.wanted(site, diagnosis).is_empty()
}

test "scanners died in the week before the board, and none does in a week of following it" {
  var site = sample.warehouse()
  past = site.runs.size
  expect site.runs.count(run => run.charge_back == 0) > 10

  work(edit site, sample.opening_time, sample.opening_time + 7 * day)
  expect site.runs[past..].all(run => run.charge_back > 0)

  // Eight scanners worked sixteen hours a day, with none left idle but for the keeper's late start.
  minutes_worked = site.runs[past..].sum(run => run.minutes)
  expect minutes_worked == 7 * 8 * 16 * 60 - 80
}

type MoreSlots = Int where 0 <= it <= 3

test "whatever the settings and the fleet, every chore can be done" (
  settings: Settings,
  more: MoreSlots,
  retired: List<u8>,
) {
  set_time_limit(120s)
  var site = sample.warehouse()
  site.settings = settings
  site.set_slots(4 + more)
  for number in retired {
    id = Int(number) % site.batteries.size
    site.move(id, :retired, truth.read_gauge(site, id, sample.opening_time))
  }

  work(edit site, sample.opening_time, sample.opening_time + day)
}
