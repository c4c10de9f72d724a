// The page's state: the warehouse that's open, its clock, and all that's worked out from those.
import json { Json }
import locale
import storage
import extra/undo { History }
import ./practice/autopilot
import ./practice/sample
import ./rules/chores
import ./rules/diagnosis { Diagnosis }
import ./rules/parts { Run, Setup }
import ./rules/planner
import ./rules/rota { Now }
import ./rules/trials
import ./rules/units { Minute, Stamp }
import ./rules/warehouse { Refusal, Warehouse }

pub type Mode = practice | own
pub Mode is Json

// The practice warehouse has a clock of its own, which moves only when it's told to.
data Saved is Json { site: Warehouse, practice_time: Stamp? = none }

const fresh_practice = Saved { site: sample.warehouse(), practice_time: sample.opening_time }

const practice_key = "practice"
const own_key = "warehouse"

live practice = storage.slot(practice_key, fresh_practice, on.outside_change: heard_from(:practice))

live own = storage.slot(own_key, Saved { site: Warehouse() }, on.outside_change: heard_from(:own))

live last_mode = storage.slot("mode", Mode.practice)

// Each tab has its own mode, so practicing in one can't send another's handovers astray.
pub var mode = @last_mode.value

// This goes up whenever the warehouse is replaced by something other than this tab's own steps.
pub var revision = 0

var history = History<Saved>.new(max_steps: 50)
var real_time = Clock.now().seconds() / 60

task keep_time {
  loop {
    await sleep(5s)
    @real_time = Clock.now().seconds() / 60
  }
}

pub live is_practice = @mode == :practice
live saved = if @is_practice { @practice.value } else { @own.value }
pub live is_unreadable = if @is_practice { @practice.is_unreadable } else { @own.is_unreadable }

pub live site = @saved.site
live minute = @saved.practice_time else @real_time
pub live now = Now { minute: @minute, utc_offset: utc_offset(@minute) }

// These have names of their own so that the history isn't studied again unless it has changed.
live runs = @site.runs
live areas = @site.areas

pub live diagnosis = Diagnosis(@runs, @areas)
pub live questions = trials.questions(@site, @diagnosis)
pub live schedule = planner.schedule(@site, @diagnosis, @now)
pub live chores = chores.upcoming(@site, @schedule, @now.minute)

pub live can_undo = @history.can_undo()
pub live can_redo = @history.can_redo()

// How many minutes the warehouse's clocks are ahead of UTC at that time.
pub fn utc_offset(at: Minute) -> Int {
  if @is_practice { return 0 }
  (locale.utc_offset(Moment.from_seconds(at * 60)) else 0s).ms() / 60_000
}

// The saved text that couldn't be read. If another tab has saved since, it's been put aside.
pub fn unreadable_text() -> Text? {
  read_again()
  key = if @is_practice { practice_key } else { own_key }
  Storage.get(:local, if @is_unreadable { key } else { "{key}.unread" })
}

pub fn switch_to(chosen: Mode) {
  if chosen == @mode { return }
  @mode = chosen
  @last_mode.set(chosen)
  start_afresh()
}

// Makes one step that can be undone. If the change is refused, nothing is saved.
pub fn change(make_change: fn(edit Warehouse) fails Refusal) fails Refusal {
  var changed = copy @saved
  make_change(edit changed.site)
  step_to(changed)
}

pub fn add_trials(setups: [Setup]) {
  others = trials.wanted(@site, @diagnosis).filter(setup => not setups.has(setup))
  change(it => it.set_trials(others + setups))
}

pub fn drop_trials(setups: [Setup]) {
  change(it => it.set_trials(it.trials.filter(setup => not setups.has(setup))))
}

// Moves the practice clock on, and leaves the chores to pile up.
pub fn skip_to(time: Minute) { step_to(Saved { site: @site, practice_time: time }) }

// Moves the practice clock on, with every chore done when it's due. Returns the runs that ended.
pub fn work_until(time: Minute) -> List<Run> {
  var worked = @site
  ended = autopilot.work(edit worked, @now.minute, time)
  step_to(Saved { site: worked, practice_time: time })
  ended
}

pub fn restart_practice() { step_to(fresh_practice) }

pub fn step_back() {
  var restored = copy @saved
  if @history.undo(edit restored) { store(restored) }
}

pub fn step_forward() {
  var restored = copy @saved
  if @history.redo(edit restored) { store(restored) }
}

fn step_to(changed: Saved) {
  if changed == @saved { return }
  before = copy @saved
  store(changed)
  @history.record(before)
}

// A tab that has been asleep may not have heard yet of what another saved. If so, it hears now, and
// what it made from the old warehouse isn't saved over the new.
fn store(changed: Saved) fails Refusal {
  basis = @revision
  read_again()
  if @revision != basis { fail Refusal.out_of_date }
  if @is_practice { @practice.set(changed) } else { @own.set(changed) }
}

fn read_again() {
  if @is_practice { @practice.read_again() } else { @own.read_again() }
}

// Undo would erase another tab's work, so its steps are forgotten when one saves.
fn heard_from(changed: Mode) {
  if changed == @mode { start_afresh() }
}

fn start_afresh() {
  @history.clear()
  @revision += 1
}
