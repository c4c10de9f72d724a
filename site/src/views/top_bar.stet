// The bar along the top: the screens, the choice of warehouse, and Undo.
import icons { Icon }
import widgets/tabs
import ../desk { Mode }
import ./attempt { attempt_step }
import ./screens { Screen }

pub view TopBar(has_screens: Bool) {
  <header class="top-bar">
    <h1><Icon name={icons.battery_charging}/>"Battery Rotation"</h1>
    if has_screens {
      <tabs.Tabs
        id="screens"
        aria-label="Screens"
        items={Screen.all}
        selected={screens.shown}
        on.select={screens.show(value)}
      >
        view label(screen) { {screen.label} }
      </tabs.Tabs>
    }
    <div class="segmented" role="group" aria-label="Warehouse">
      for mode in Mode.all {
        <button aria-pressed={mode == desk.mode} on.click={desk.switch_to(mode)}>
          if mode == :practice { "Practice" } else { "My warehouse" }
        </button>
      }
    </div>
    <div class="steps">
      <Step
        label="Undo"
        icon={icons.undo_2}
        disabled={not desk.can_undo}
        on.click={attempt_step(() => desk.step_back())}
      />
      <Step
        label="Redo"
        icon={icons.redo_2}
        disabled={not desk.can_redo}
        on.click={attempt_step(() => desk.step_forward())}
      />
    </div>
  </header>
}

view Step(label: Str, icon: icons.Drawing, ...button) {
  <button class="ghost icon" aria-label={label} data-tip={label} ...><Icon name={icon}/></button>
}
