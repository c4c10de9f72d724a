// The practice warehouse's clock.
import icons { Icon }
import locale
import widgets/toasts
import ../desk
import ../rules/parts { Run }
import ../rules/units { Minute, hour }
import ./attempt { attempt_step }
import ./words

pub view PracticeBar() {
  live next_shift = desk.site.settings.rota.next_shift(desk.now).from

  <section class="practice" aria-label="Practice">
    <time>{words.day_and_clock(desk.now.minute)}</time>
    <p>
      "This made-up warehouse has hidden faults. Its gauges read themselves, and its clock waits for you."
    </p>
    <div class="row">
      <button class="small ghost" on.click={attempt_step(() => desk.restart_practice())}>
        "Start over"
      </button>
      <button class="small" on.click={attempt_step(() => desk.skip_to(desk.now.minute + hour))}>
        "Skip an hour"
      </button>
      <button class="small" on.click={follow_plan(@next_shift)}>
        <Icon name={icons.fast_forward}/>
        "Follow the plan to {words.when(@next_shift)}"
      </button>
    </div>
  </section>
}

fn follow_plan(until: Minute) {
  blamed_before = desk.diagnosis.blamed()
  var runs = List<Run>()
  if not attempt_step(() => runs = desk.work_until(until)) { return }

  dead = runs.count(run => run.charge_back == 0)
  deaths = if dead == 0 {
    "no scanner died"
  } else {
    "{dead.with_noun("scanner", "scanners")} died"
  }

  toasts.show("{runs.size.with_noun("battery", "batteries")} came back, and {deaths}.")

  found = desk.diagnosis.blamed().filter(part => not blamed_before.has(part))
  if not found.is_empty() {
    toasts.show(
      "Now settled: {locale.list(found.map(words.fault))}.",
      kind: :success,
      duration: 10s,
    )
  }
}
