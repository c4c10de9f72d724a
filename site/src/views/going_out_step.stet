// The sheet's second step, in which the batteries are handed out and the whole sheet is recorded.
import locale
import ../desk
import ../rules/filling { Filled }
import ../rules/going_out { Entries }
import ../rules/review { Review }
import ../rules/sheet { Sheet }
import ./attempt { attempt }
import ./outlook { FastRunNotice }
import ./scanner_rows { ScannerRows }
import ./spot_rows { SpotRows }
import ./still_out { StillOut }
import ./words

pub view GoingOutStep(filled: Filled, edit entries: Entries, on.back, on.cancel, on.recorded) {
  live proposal = @entries.sheet(filled.returns)
  live review = judge(@proposal, filled)
  live is_allowed = @proposal is not none and @review.is_allowed()
  live marked = names_refused(@entries, @review)

  fn submit() {
    ready = @proposal else return
    if attempt(site => review.record(edit site, ready, desk.now)) { on.recorded() }
  }

  <form on.submit={submit()}>
    // Enter in a field presses a form's first button. It mustn't record the sheet, so that's this.
    <button hidden disabled>"Do nothing"</button>
    <h2 tabindex="-1" autofocus>"Shift change " <small>"2 of 2: Going out"</small></h2>
    <div class="sheet-body">
      for i, fast in filled.fast_runs key i { <FastRunNotice fast={fast}/> }
      <ScannerRows filled={filled} entries={edit @entries} review={@review}/>
      <SpotRows filled={filled} entries={edit @entries} review={@review}/>
    </div>
    <StillOut review={@review} endings={edit @entries.endings}/>
    <footer>
      <p role="status" class={if @marked.is_empty() { "muted" } else { "danger" }}>
        if @proposal is none {
          unread = @entries.unread().map(id => words.name(:battery(id)))
          "Enter a charge from 0 to 100 for {locale.list(unread)}."
        } else if not @marked.is_empty() {
          "It can't be recorded as it is. See {locale.list(@marked)}."
        }
      </p>
      <button type="button" on.click={on.cancel()}>"Cancel"</button>
      <button type="button" on.click={on.back()}>"Back"</button>
      // This is where Next was, and a double click on that mustn't record the sheet.
      <button
        class="primary"
        disabled={not @is_allowed}
        on.click={if event.click_count > 1 { event.prevent_default() }}
      >
        "Record shift change"
      </button>
    </footer>
  </form>
}

// While a charge is missing, there's nothing to say of any row.
fn judge(proposal: Sheet?, filled: Filled) -> Review {
  Review(desk.site, filled.learned, proposal else return Review {}, desk.now) catch reason {
    panic("the readings were checked, and the board hasn't changed since: {reason.name}")
  }
}

fn names_refused(entries: Entries, review: Review) -> List<Text> {
  rows = entries.rows.filter(row => scanner_rows.is_refused(row, review))
  spots = entries.spots.filter(
    it => not entries.lends(it.battery) and review.refusal_of(it.battery) is not none
  )
  rows.map(row => words.name(:scanner(row.loan.scanner)))
    + spots.map(it => words.name(:battery(it.battery)))
}
