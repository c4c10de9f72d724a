// The dialog in which a whole shift's batteries are read, handed out and recorded as one step.
import widgets/dialog
import ../desk
import ../rules/coming_back
import ../rules/filling { Filled }
import ../rules/going_out { Entries }
import ./coming_back_step { ComingBackStep }
import ./going_out_step { GoingOutStep }

// The revision of the warehouse that the sheet was filled in from, while it's open.
var basis: Int? = none

pub fn open() { @basis = desk.revision }

pub view ShiftSheetDialog() {
  if @basis == desk.revision { <Steps on.close={@basis = none}/> }
}

view Steps(on.close) {
  var lines = coming_back_step.first_lines()
  var filled: Filled? = none
  var entries = Entries { rows: [] }
  var is_going_out = false

  // What has been entered in the second step is kept, unless the first has changed.
  fn go_on() {
    returns = coming_back.returns(desk.site, @lines) else return
    if @filled?.returns != returns {
      fresh = filling.fill(desk.site, returns, desk.now)
      @entries = fresh.entries
      @filled = fresh
    }

    @is_going_out = true
  }

  <dialog.AlertDialog class="shift-sheet" aria-label="Shift change" on.close={on.close()}>
    if @is_going_out and @filled is some(filled) {
      <GoingOutStep
        filled={filled}
        entries={edit @entries}
        on.back={@is_going_out = false}
        on.cancel={on.close()}
        on.recorded={on.close()}
      />
    } else {
      <ComingBackStep lines={edit @lines} on.cancel={on.close()} on.next={go_on()}/>
    }
  </dialog.AlertDialog>
}
