// What the handover form says would come of a move. The shift change's sheet says some of it too.
import locale
import ../desk
import ../rules/diagnosis { Diagnosis }
import ../rules/parts { BatteryId, Loan }
import ../rules/plan { Relay }
import ../rules/preview { FastRun, Preview }
import ./words

pub view Outlook(preview: Preview, on.shorten: Loan, on.end_loan: Relay) {
  for i, fast in preview.fast_runs key i { <FastRunNotice fast={fast}/> }
  if preview.precaution is some(taken) { <p class="fast-run warning">{words.precaution(taken)}</p> }
  if preview.relay is some(relay) {
    <LoanOutlook relay={relay} on.shorten={on.shorten(value)}/>
  }
  if not preview.stranded.is_empty() {
    <Stranded preview={preview} on.end_loan={on.end_loan(value)}/>
  }
  if not preview.found_short.is_empty() {
    <p class="alert warning">
      "Going by these readings, {scanner_names(preview.found_short)} will run low with no spare. That doesn't hold up this loan."
    </p>
  }
}

pub view LoanOutlook(relay: Relay, on.shorten: Loan) {
  if not relay.is_complete() {
    <Shortfall relay={relay} on.shorten={on.shorten(value)}/>
  } else if relay.legs.size == 1 {
    <p class="alert success">"It should last until {words.when(relay.job.until)}."</p>
  } else {
    <p class="alert warning">
      "It won't last until {words.when(relay.job.until)}, so the plan has a swap: {words.swaps(relay)}."
    </p>
  }
}

pub view FastRunNotice(fast: FastRun) {
  live battery = words.name(:battery(fast.battery.run.setup.battery))
  live scanner = words.name(:scanner(fast.battery.run.setup.scanner))

  <p class="alert warning">
    "That's a fast run for {@battery} in {@scanner}. Until each has an ordinary one, the plan allows {words.times(fast.battery.times)} the drain for {@battery}, and {words.times(fast.scanner.times)} for {@scanner}."
  </p>
}

fn scanner_names(relays: [Relay]) -> Text {
  locale.list(relays.map(it => words.name(:scanner(it.job.scanner))))
}

// A loan can go ahead once those that it would strand are due back before they run low.
view Stranded(preview: Preview, on.end_loan: Relay) {
  <div class="alert danger stack">
    <p>"This would leave {scanner_names(preview.stranded)} to run low with no spare."</p>
    if preview.relay is not none {
      for relay in preview.stranded key relay.job.scanner {
        <EndLoanButton relay={relay} on.end_loan={on.end_loan(relay)}/>
      }
    }
  </div>
}

pub view EndLoanButton(relay: Relay, on.end_loan) {
  <button type="button" on.click={on.end_loan()}>
    "End {words.name(:scanner(relay.job.scanner))}'s loan {words.due(relay.reach())}"
  </button>
}

view Shortfall(relay: Relay, on.shorten: Loan) {
  live reach = relay.reach()

  if @reach <= desk.now.minute {
    <p class="alert danger">"It's too low to go out, and no spare could take over."</p>
  } else {
    <div class="alert danger stack">
      <p>"The scanner would run low at {words.when(@reach)}, and no spare could take over."</p>
      <button type="button" on.click={on.shorten(Loan { ..relay.job.loan(), until: @reach })}>
        "Lend it only until {words.when(@reach)}"
      </button>
    </div>
  }
}

// The supervisor may know something that the history doesn't, so this warns and doesn't refuse.
pub view TwinNotice(battery: BatteryId, diagnosis: Diagnosis) {
  live twins = diagnosis.twins(:battery(battery))

  if not @twins.is_empty() and diagnosis.verdict(:battery(battery)) == :unsure {
    <p class="alert warning">
      "It has only been used with {locale.list(@twins.map(words.name))}, so its history doesn't show that the battery is at fault."
    </p>
  }
}
