// The page's state: the warehouse that's open, its clock, and all that's worked out from those.
import json { Json }
import storage
import extra/undo { History }
import ./practice/autopilot
import ./practice/sample
import ./rules/chores
import ./rules/diagnosis { Diagnosis }
import ./rules/parts { Setup }
import ./rules/planner
import ./rules/rota { Now }
import ./rules/trials
import ./rules/units { Minute, Stamp }
import ./rules/warehouse { Warehouse }

// The practice warehouse has a clock of its own, which moves only when it's told to.
data Saved is Json { site: Warehouse, practice_time: Stamp }

const fresh_practice = Saved { site: sample.warehouse(), practice_time: sample.opening_time }

live saved = storage.slot("practice", fresh_practice, on.outside_change: start_afresh())

var history = History<Saved>.new(max_steps: 50)

// This goes up whenever the warehouse is replaced from outside this page's own steps.
pub var revision = 0

pub live is_practice = true
pub live site = @saved.value.site
pub live now = Now { minute: @saved.value.practice_time }

// These have names of their own so that the history isn't studied again unless it has changed.
live runs = @site.runs
live areas = @site.areas

pub live diagnosis = Diagnosis(@runs, @areas)
pub live schedule = planner.schedule(@site, @diagnosis, @now)
pub live chores = chores.upcoming(@site, @schedule, @now.minute)
pub live questions = trials.questions(@site, @diagnosis)

pub live can_undo = @history.can_undo()
pub live can_redo = @history.can_redo()

// Makes one step that can be undone. If the change is refused, nothing is saved.
pub fn change<E>(make_change: fn(edit Warehouse) fails E) fails E {
  @saved.read_again()
  var changed = @saved.value
  make_change(edit changed.site)
  save(changed)
}

pub fn add_trials(setups: [Setup]) {
  others = trials.wanted(@site, @diagnosis).filter(setup => not setups.has(setup))
  change(it => it.set_trials(others + setups))
}

pub fn drop_trials(setups: [Setup]) {
  change(it => it.set_trials(it.trials.filter(setup => not setups.has(setup))))
}

// Moves the practice clock on, and leaves the chores to pile up.
pub fn skip_to(time: Minute) { save(Saved { ..@saved.value, practice_time: time }) }

// Moves the practice clock on, with every chore done when it's due.
pub fn work_until(time: Minute) {
  var worked = @site
  autopilot.work(edit worked, @now.minute, time)
  save(Saved { site: worked, practice_time: time })
}

pub fn restart_practice() { save(fresh_practice) }

fn save(take changed: Saved) {
  if changed == @saved.value { return }
  @history.record(@saved.value)
  @saved.set(changed)
}

pub fn step_back() {
  var restored = copy @saved.value
  if @history.undo(edit restored) { @saved.set(restored) }
}

pub fn step_forward() {
  var restored = copy @saved.value
  if @history.redo(edit restored) { @saved.set(restored) }
}

// Undo would erase another tab's work, so its steps are forgotten when one saves.
fn start_afresh() {
  @history.clear()
  @revision += 1
}
