// The diagnoses that are unsure, each with the swap that would settle it.
import icons { Icon }
import locale
import ../desk
import ../rules/parts { Part, Setup }
import ../rules/trials { Question, Trial }
import ./attempt { attempt_step }
import ./words

pub view QuestionCard(question: Question) {
  live setups = question.trials.map(trial => trial.setup)
  live title = words.question(question.suspects)

  <section class="panel question" aria-label={@title}>
    <h3><Icon name={icons.flask_conical}/>{@title}</h3>
    <p>{explain(question.suspects)}</p>
    if question.trials.is_empty() {
      <p class="muted">
        "There's nothing to compare with yet. It needs a run with other equipment, or in another area."
      </p>
    } else {
      <p>"This would settle it:"</p>
      <ol>
        for i, trial in question.trials key i { <TrialStep trial={trial}/> }
      </ol>
      if question.is_planned(desk.site) {
        <button
          aria-label="Take off the plan: {@title}"
          on.click={attempt_step(() => desk.drop_trials(@setups))}
        >
          "Take off the plan"
        </button>
      } else {
        <button
          class="primary"
          aria-label="Add to the plan: {@title}"
          on.click={attempt_step(() => desk.add_trials(@setups))}
        >
          "Add to the plan"
        </button>
      }
    }
  </section>
}

fn explain(suspects: [Part]) -> Text {
  runs = desk.diagnosis.runs_of(suspects[0]).size.with_noun("run", "runs")
  names = locale.list(suspects.map(words.name))
  if suspects.size == 1 {
    return "After {runs}, it's too early to say whether {names} adds to the drain."
  }

  twins = desk.diagnosis.twins(suspects[0])
  if not suspects[1..].all(other => twins.has(other)) {
    return "{names} have mostly been used together, so the history can't say which adds the drain."
  }

  model = desk.diagnosis.model
  extra = words.extra_percent(model.drain(suspects).likely.middle() / model.usual_drain())
  "{names} drain about {extra}% more than usual. They've been together for {runs} and never apart, so the history can't say which is to blame."
}

view TrialStep(trial: Trial) {
  live setup = trial.setup
  live drain = desk.diagnosis.model.drain(@setup.parts()).likely

  <li>
    <b>
      "{words.name(:battery(@setup.battery))} in {words.name(:scanner(@setup.scanner))}, in {words.name(:area(@setup.area))}"
    </b>
    <span class="muted">
      "Expect about {words.rate(@drain.high)} if {words.name(trial.suspect)} is at fault, and {words.rate(@drain.low)} if not."
    </span>
    if desk.site.trials.has(@setup) { <span class="status primary">{progress(@setup)}</span> }
  </li>
}

fn progress(setup: Setup) -> Text {
  battery = desk.site.batteries[setup.battery]
  if battery.loan()?.setup(setup.battery) == setup { return "Under way" }
  if battery.place is :suspect {
    return "Waiting until {battery.name} is moved out of Suspect"
  }

  for relay in desk.schedule.plan.relays {
    first = relay.legs.first() else continue
    if relay.job.setup(first.battery) == setup { return "Goes out {words.due(first.from)}" }
  }

  "Waiting until the battery is charged and free, the scanner is working, and nobody needs the spares"
}
