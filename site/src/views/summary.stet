// A few lines beside the board on the plan and the diagnosis, which lead to those screens.
import icons { Icon }
import locale
import ../desk
import ./screens { Screen }
import ./words

pub view Summary() {
  live blamed = desk.diagnosis.blamed().filter(part => not desk.site.is_retired(part))

  <div class="summary">
    for shift in desk.site.settings.rota.shifts_ahead(desk.now) key shift.from {
      relays = desk.schedule.plan.during(shift)
      <Line
        screen={:plan}
        icon={icons.calendar_clock}
        title={words.shift_title(shift)}
        is_alarm={relays.any(it => not it.is_complete())}
      >
        {words.coverage(relays)}
      </Line>
    }
    <Line screen={:diagnosis} icon={icons.stethoscope} title="Faults found">
      if @blamed.is_empty() { "None so far" } else { {locale.list(@blamed.map(words.name))} }
    </Line>
    for question in desk.questions key question.suspects[0].rank() {
      <Line
        screen={:diagnosis}
        icon={icons.flask_conical}
        title={words.question(question.suspects)}
      >
        if question.trials.is_empty() {
          "It needs more runs"
        } else if question.is_planned(desk.site) {
          "A swap is on the plan"
        } else {
          "A swap would settle it"
        }
      </Line>
    }
  </div>
}

view Line(
  screen: Screen,
  icon: icons.Drawing,
  title: Str,
  is_alarm: Bool = false,
  children: view(),
) {
  <button class="plain" class.alarm={is_alarm} on.click={screens.show(screen)}>
    <Icon name={if is_alarm { icons.triangle_alert } else { icon }}/>
    <span><b>{title}</b><small>children()</small></span>
  </button>
}
