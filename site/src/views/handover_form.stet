// The dialog in which every move is recorded, whether it began on a card, a drag or a chore.
import widgets/dialog
import ../desk
import ../rules/columns { Column }
import ../rules/draft { Draft }
import ../rules/handover { Handover }
import ../rules/parts { BatteryId, Loan, Place }
import ../rules/plan { Relay }
import ../rules/preview { Preview }
import ../rules/recording
import ./attempt { attempt }
import ./loan_fields { LoanFields }
import ./outlook { Outlook }
import ./reading_fields { ReadingFields, first_draft }
import ./words

// `basis` is the revision of the warehouse that the form was filled in from.
data Request { battery: BatteryId, column: Column, loan: Loan?, basis: Int }

var request: Request? = none

pub fn open(battery: BatteryId, column: Column, loan: Loan? = none) {
  planned = desk.schedule.plan.next_stay(battery)?.job.loan()
  likely = draft.likely_loan(desk.site, battery, planned, desk.now)
  @request = Request {
    battery,
    column,
    loan: if loan is none { likely } else { loan },
    basis: desk.revision,
  }
}

// If another tab changes the warehouse, the form closes, since what it shows may no longer be so.
pub view HandoverDialog() {
  if @request is some(asked) and asked.basis == desk.revision {
    <dialog.Dialog class="handover" aria-label="Handover" on.close={@request = none}>
      <Form asked={asked} on.close={@request = none}/>
    </dialog.Dialog>
  }
}

view Form(asked: Request, on.close) {
  var column = asked.column
  var loan = asked.loan
  var entered = first_draft(asked.battery)
  var outgoing = outgoing_draft(asked.loan)

  live place = place_in(@column, @loan)
  live displaced = if @place is some(to) {
    handover.displaced(desk.site, asked.battery, to)
  } else {
    none
  }

  live proposal = propose(asked.battery, @place, @entered, @outgoing)
  live check = check_of(@proposal, @place)

  fn change_loan(to: Loan) {
    if to.scanner != @loan?.scanner { @outgoing = outgoing_draft(to) }
    @loan = to
  }

  fn submit() {
    if @check is :checked(outcome) and outcome.is_allowed() and @proposal is some(ready) {
      on.close()
      attempt(site => recording.record(edit site, ready, desk.now))
    }
  }

  fn end_loan(relay: Relay) {
    attempt(site => site.end_loan(relay.legs[0].battery, relay.reach()))
  }

  <form on.submit={submit()}>
    <h2>"Hand over {words.name(:battery(asked.battery))}"</h2>
    <div class="segmented" role="group" aria-label="Move to">
      for choice in Column.all {
        <button type="button" aria-pressed={choice == @column} on.click={@column = choice}>
          {words.column_word(choice)}
        </button>
      }
    </div>
    <ReadingFields id={asked.battery} entered={edit @entered} is_first/>
    if @column == :in_use and @loan is some(lent) {
      <LoanFields loan={lent} on.change={change_loan(value)}/>
    }
    if @displaced is some(other) {
      <fieldset>
        <legend>"{words.name(:battery(other))} comes out, to wait for a charger"</legend>
        <ReadingFields id={other} entered={edit @outgoing}/>
      </fieldset>
    }
    <div aria-live="polite" class="stack">
      match @check {
        :unfinished => {}
        :refused(reason) => <p class="alert danger">{reason}</p>
        :checked(preview) => <Outlook
          preview={preview}
          on.shorten={change_loan(value)}
          on.end_loan={end_loan(value)}
        />
      }
      if @column == :suspect {
        <outlook.TwinNotice battery={asked.battery} diagnosis={desk.diagnosis}/>
      }
    </div>
    <footer>
      <button type="button" on.click={on.close()}>"Cancel"</button>
      <button class="primary" disabled={not (@check is :checked(preview) and preview.is_allowed())}>
        "Record handover"
      </button>
    </footer>
  </form>
}

fn outgoing_draft(loan: Loan?) -> Draft {
  lent = loan else return Draft {}
  first_draft(desk.site.battery_in(lent.scanner) else return Draft {})
}

fn place_in(column: Column, loan: Loan?) -> Place? {
  match column {
    :charging => Place.charging
    :waiting => Place.waiting
    :ready => Place.ready
    :in_use => Place.in_use(try loan)
    :suspect => Place.suspect
  }
}

// It's none until every battery that's changing hands has been read.
fn propose(battery: BatteryId, place: Place?, entered: Draft, outgoing: Draft) -> Handover? {
  to = try place
  other = outgoing.reading(desk.now.minute)
  if other is none and handover.displaced(desk.site, battery, to) is not none { return none }
  Handover { battery, to, reading: try entered.reading(desk.now.minute), outgoing: other }
}

type Check = unfinished | refused(Text) | checked(Preview)

fn check_of(proposal: Handover?, place: Place?) -> Check {
  to = place else return :refused("There's no scanner to put it in. Add one under Setup.")
  if to is :in_use(loan) and loan.until <= desk.now.minute {
    return :refused(words.refusal(:time_passed))
  }

  ready = proposal else return :unfinished
  :checked(Preview(desk.site, desk.diagnosis, desk.schedule.plan, ready, desk.now) catch reason {
    return :refused(words.refusal(reason))
  })
}
