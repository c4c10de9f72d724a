// The dialog in which a whole shift's batteries are read, handed out and recorded as one step.
import widgets/dialog
import ../desk
import ./coming_back_step { ComingBackStep }

// The revision of the warehouse that the sheet was filled in from, while it's open.
var basis: Int? = none

pub fn open() { @basis = desk.revision }

pub view ShiftSheetDialog() {
  if @basis == desk.revision { <Steps on.close={@basis = none}/> }
}

view Steps(on.close) {
  var lines = coming_back_step.first_lines()

  <dialog.AlertDialog class="shift-sheet" aria-label="Shift change" on.close={on.close()}>
    <ComingBackStep lines={edit @lines} on.cancel={on.close()} on.next={}/>
  </dialog.AlertDialog>
}
