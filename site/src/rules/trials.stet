// Suggests the runs that would settle an unsure diagnosis. Each puts one suspect among parts that
// aren't suspected, so that whatever drain shows up is its own.
import ./diagnosis { Diagnosis }
import ./parts { AreaId, BatteryId, Part, ScannerId, Setup }
import ./verdicts { Verdict }
import ./warehouse { Warehouse }

pub data Trial { suspect: Part, setup: Setup }

// There's no trial for a suspect that's gone, or that there's nothing to compare with.
pub data Question { suspects: List<Part>, trials: List<Trial> }

pub fn Question.is_planned(self, site: Warehouse) -> Bool {
  @trials.all(trial => site.trials.has(trial.setup))
}

// The trials that the supervisor has asked for, that still have something to settle, and that
// need nothing that's retired.
pub fn wanted(site: Warehouse, diagnosis: Diagnosis) -> List<Setup> {
  site.trials.filter(setup => {
    setup.parts().any(part => diagnosis.verdict(part) == :unsure)
      and not setup.parts().any(part => site.is_retired(part))
  })
}

pub fn questions(site: Warehouse, diagnosis: Diagnosis) -> List<Question> {
  asked_for = wanted(site, diagnosis)
  ratings = Map.of(site.parts(), part => {
    (part, cloudiness(diagnosis.verdict(part), diagnosis.precautions.has(part)))
  })

  var casting = Casting { site, diagnosis, ratings, taken: asked_for }, found = List<Question>()
  for suspects in diagnosis.questions() {
    var trials = List<Trial>()
    for suspect in suspects {
      if is_gone(suspect, site) { continue }
      setup =
        asked_for.first_where(it => it.has(suspect)) else casting.setup_for(suspect) else continue
      casting.taken.push(setup)
      trials.push(Trial { suspect, setup })
    }

    if not suspects.all(part => is_gone(part, site)) { found.push(Question { suspects, trials }) }
  }

  found
}

// A scanner as it was before a repair can no more have another run than a retired one can.
fn is_gone(part: Part, site: Warehouse) -> Bool { part is :former(_, _) or site.is_retired(part) }

// Picks partners for the suspects. No two trials share one, so they can all run in one shift.
type Casting {
  site: read Warehouse,
  diagnosis: read Diagnosis,
  ratings: Map<Part, Int?>,
  taken: List<Setup>,
}

fn Casting.setup_for(self, suspect: Part) -> Setup? {
  match suspect {
    :battery(battery) => {
      scanner = try @partner_scanner(suspect)
      Setup { battery, scanner, area: @site.scanners[scanner].area }
    }
    :scanner(scanner) => {
      area = try @partner_area(@site.scanners[scanner].area)
      Setup { battery: try @partner_battery(), scanner, area }
    }
    :area(area) => Setup {
      battery: try @partner_battery(),
      scanner: try @partner_scanner(suspect),
      area,
    }
    :former(_, _) => none
  }
}

// How much a partner would cloud the result. One that's unsure can't be used at all, and one whose
// latest run was fast may not even be planned to last the trial.
table cloudiness(verdict: Verdict, ran_fast: Bool) -> Int? {
  :unsure   | _     => none
  _         | true  => 3
  :sound    | false => 0
  :blamed   | false => 1
  :untested | false => 2
}

fn Casting.rate(self, part: Part) -> Int? { @ratings[part] }

fn Casting.is_taken(self, part: Part) -> Bool { @taken.any(setup => setup.has(part)) }

// Of the best partners, the fullest one that's at the desk.
fn Casting.partner_battery(self) -> BatteryId? {
  var ranked = List<(Int, Bool, Int, BatteryId)>()
  for id, battery in @site.batteries {
    if battery.place is :suspect | :retired or @is_taken(:battery(id)) { continue }
    rating = @rate(:battery(id)) else continue
    ranked.push((rating, battery.place is :in_use(_), -battery.charge, id))
  }

  (try ranked.min()).3
}

// The suspect's twin is never its partner, even if a repair has left that no longer Unsure.
fn Casting.partner_scanner(self, suspect: Part) -> ScannerId? {
  twins = @diagnosis.twins(suspect).map(twin => twin.equipment())
  var ranked = List<(Int, ScannerId)>()
  for id, scanner in @site.scanners {
    if scanner.duty != :working or @is_taken(:scanner(id)) or twins.has(:scanner(id)) { continue }
    rating = @rate(:scanner(id)) else continue
    ranked.push((rating + (@rate(:area(scanner.area)) else continue), id))
  }

  (try ranked.min()).1
}

// A scanner stays at home if it can. Otherwise it trades areas with the one that will test its
// home.
fn Casting.partner_area(self, home: AreaId) -> AreaId? {
  if @rate(:area(home)) is not none { return home }
  if @partner_scanner(:area(home)) is some(other) { return @site.scanners[other].area }
  for id, _ in @site.areas {
    if @rate(:area(id)) is not none { return id }
  }

  none
}
