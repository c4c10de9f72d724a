// What the sheet says of the scanners that are still out, and the loans that it's to end early.
import locale
import ../desk
import ../rules/plan { Relay }
import ../rules/review { Review }
import ../rules/sheet { Ending }
import ./outlook { EndLoanButton }
import ./words

pub view StillOut(review: Review, edit endings: List<Ending>) {
  fn end_loan(relay: Relay) {
    battery = relay.legs[0].battery
    @endings.retain(it => it.battery != battery)
    @endings.push(Ending { battery, at: relay.reach() })
  }

  <div class="still-out" aria-live="polite" tabindex="-1">
    for relay in review.stranded key relay.job.scanner {
      <div class="alert danger row">
        <p>
          "This would leave {scanner_of(relay)} to run low {words.due(relay.reach())}, with no spare."
        </p>
        <EndLoanButton relay={relay} on.end_loan={end_loan(relay)}/>
      </div>
    }
    for ending in @endings key ending.battery {
      loan = desk.site.batteries[ending.battery].loan() else continue
      scanner = words.name(:scanner(loan.scanner))
      <div class="alert row">
        <p>"{scanner}'s loan will end {words.due(ending.at)}, once this sheet is recorded."</p>
        <button type="button" on.click={@endings.retain(it => it != ending)}>
          "Leave {scanner}'s loan until {words.when(loan.until)}"
        </button>
      </div>
    }
    if not review.found_short.is_empty() {
      short = review.found_short.map(it => "{scanner_of(it)} {words.due(it.reach())}")
      <p class="alert warning">
        "Running low with no spare: {locale.list(short)}. That doesn't hold up this sheet."
      </p>
    }
  </div>
}

fn scanner_of(relay: Relay) -> Text { words.name(:scanner(relay.job.scanner)) }
