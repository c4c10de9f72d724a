// A board that rotates a warehouse's scanner batteries, and learns what drains them.
import icons { Icon }
import widgets/toasts
import widgets/tooltips
import ./desk
import ./views/board { Board }
import ./views/handover_form { HandoverDialog }

view Page() {
  <div class="app">
    <header class="top-bar">
      <h1><Icon name={icons.battery_charging}/>"Battery Rotation"</h1>
      <div class="row end">
        <button
          class="ghost icon"
          aria-label="Undo"
          data-tip="Undo"
          disabled={not desk.can_undo}
          on.click={desk.step_back()}
        >
          <Icon name={icons.undo_2}/>
        </button>
        <button
          class="ghost icon"
          aria-label="Redo"
          data-tip="Redo"
          disabled={not desk.can_redo}
          on.click={desk.step_forward()}
        >
          <Icon name={icons.redo_2}/>
        </button>
      </div>
    </header>
    <main><Board/></main>
    <HandoverDialog/>
    <toasts.ToastList/>
    <tooltips.Tooltips/>
  </div>
}
