// A board that rotates a warehouse's scanner batteries, and learns what drains them.
import icons { Icon }
import widgets/tabs
import widgets/toasts
import widgets/tooltips
import ./desk
import ./views/board { Board }
import ./views/details { DetailsDialog }
import ./views/diagnosis_screen { DiagnosisScreen }
import ./views/handover_form { HandoverDialog }
import ./views/plan_screen { PlanScreen }
import ./views/practice_bar { PracticeBar }
import ./views/screens { Screen }

view Page() {
  <div class="app">
    <header class="top-bar">
      <h1><Icon name={icons.battery_charging}/>"Battery Rotation"</h1>
      <tabs.Tabs
        id="screens"
        aria-label="Screens"
        items={Screen.all}
        selected={screens.shown}
        on.select={screens.show(value)}
      >
        view label(screen) { {screen.label} }
      </tabs.Tabs>
      <div class="row end">
        <button
          class="ghost icon"
          aria-label="Undo"
          data-tip="Undo"
          disabled={not desk.can_undo}
          on.click={desk.step_back()}
        >
          <Icon name={icons.undo_2}/>
        </button>
        <button
          class="ghost icon"
          aria-label="Redo"
          data-tip="Redo"
          disabled={not desk.can_redo}
          on.click={desk.step_forward()}
        >
          <Icon name={icons.redo_2}/>
        </button>
      </div>
    </header>
    if desk.is_practice { <PracticeBar/> }
    <main>
      <tabs.Panel id="screens">
        match screens.shown {
          :board => <Board/>
          :plan => <PlanScreen/>
          :diagnosis => <DiagnosisScreen/>
        }
      </tabs.Panel>
    </main>
    <HandoverDialog/>
    <DetailsDialog/>
    <toasts.ToastList/>
    <tooltips.Tooltips/>
  </div>
}
