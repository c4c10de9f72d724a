// The dialog in which a whole shift's batteries are read, handed out and recorded as one step.
import router
import widgets/dialog
import ../desk
import ../rules/coming_back
import ../rules/filling { Filled }
import ../rules/going_out { Entries }
import ./coming_back_step { ComingBackStep }
import ./going_out_step { GoingOutStep }

const question = "Close the sheet without recording it?"

// The revision of the warehouse that the sheet was filled in from, while it's open.
var basis: Int? = none

pub fn open() { @basis = desk.revision }

pub view ShiftSheetDialog() {
  if @basis == desk.revision {
    <Steps on.close={@basis = none}/>
  } else if @basis is not none {
    <OutOfDate on.close={@basis = none}/>
  }
}

// The entries go, since the batteries and loans that they're about may no longer be there.
view OutOfDate(on.close) {
  <dialog.AlertDialog aria-label="The sheet is out of date" on.close={on.close()}>
    <div class="stack">
      <h2>"The sheet is out of date"</h2>
      <p>
        "Another tab has changed the board since this sheet was opened, so none of it was recorded."
      </p>
      <div class="row">
        <button class="end" on.click={on.close()}>"Close"</button>
        <button class="primary" on.click={open()}>"Start again"</button>
      </div>
    </div>
  </dialog.AlertDialog>
}

view Steps(on.close) {
  var lines = coming_back_step.first_lines()
  var filled: Filled? = none
  var entries = Entries { rows: [] }
  var is_going_out = false
  var was_typed_in = false

  task guard_against_a_reload {
    run while @was_typed_in

    await router.ask_before_leaving(question)
  }

  action cancel() {
    skip if running

    if @was_typed_in {
      agreed = await dialog.confirm(
        question,
        detail: "What you've entered will be lost.",
        accept: "Discard it",
        decline: "Keep it open",
        is_destructive: true,
      )
      if not agreed { return }
    }

    await on.close()
  }

  // What has been entered in the second step is kept, unless the first has changed.
  fn go_on() {
    returns = coming_back.returns(desk.site, @lines) else return
    if @filled?.returns != returns {
      fresh = filling.fill(desk.site, returns, desk.now)
      @entries = fresh.entries
      @filled = fresh
    }

    @is_going_out = true
  }

  <dialog.AlertDialog
    class="shift-sheet"
    aria-label="Shift change"
    on.close={cancel()}
    on.input={@was_typed_in = true}
  >
    if @is_going_out and @filled is some(filled) {
      <GoingOutStep
        filled={filled}
        entries={edit @entries}
        on.back={@is_going_out = false}
        on.cancel={cancel()}
        on.recorded={on.close()}
      />
    } else {
      <ComingBackStep lines={edit @lines} on.cancel={cancel()} on.next={go_on()}/>
    }
  </dialog.AlertDialog>
}
