// What the page says of fast runs. Each of these starts at 06:00 on the steady board.
import test_tabs { BrowserTab, css }
import ../rules/fixtures { add_run, steady_board }
import ./page { alerts, lend, notes, offer, open_at, open_form, record_run, type_reading }

with test_tabs

// Each note on the board, after the name on its card.
fn on_cards(tab: BrowserTab) -> List<Text> {
  names = tab.texts(css("article:has(.fast-run) h3"))
  found = tab.texts(css("article .fast-run"))
  List.filled_by(names.size, i => "{names[i]}: {found[i]}")
}

// Each note in this shift's plan, after the name of its row.
fn on_rows(tab: BrowserTab) -> List<Text> {
  tab.click("Plan")
  names = tab.texts(css("[aria-label='This shift'] .line:has(.fast-run) b"))
  found = tab.texts(css("[aria-label='This shift'] .fast-run"))
  tab.click("Board")
  List.filled_by(names.size, i => "{names[i]}: {found[i]}")
}

fn warning(for_battery: Str, for_scanner: Str) -> Text {
  "That's a fast run for B-01 in S-1. Until each has an ordinary one, the plan allows {for_battery}× the drain for B-01, and {for_scanner}× for S-1."
}

const death = "Fast run: B-01 in S-1. Allowing 2.0× the drain."

test "the form says whether a run is fast as its reading is typed" {
  set_time_limit(120s)
  tab = open_at(6, steady_board())
  lend(tab, "B-01", "S-1")
  open_form(tab, "B-01", "Ready")
  for (charge, minutes) in [(40, 480), (32, 480), (55, 2), (81, 29)] {
    type_reading(tab, "B-01", charge, minutes)
    expect alerts(tab).is_empty()
  }

  type_reading(tab, "B-01", 20, 480)
  expect alerts(tab) == [warning("1.3", "1.3")]

  // That's 300% an hour, where 7.5% is usual.
  type_reading(tab, "B-01", 0, 20)
  expect alerts(tab) == [warning("40.0", "3.0")]
  expect tab.has_text(css(".run-note"), "That's 300.0% an hour, where 7.5% was expected.")

  tab.click("Record handover")
  tab.click("History")
  expect tab.texts(css("tbody td"))[7] == "300.0"
}

test "a death is on the card, the scanner's row and the next loan, until it's deleted" {
  set_time_limit(120s)
  tab = open_at(6, steady_board())
  record_run(tab, "B-01", "S-1", 0, 400, to: "Ready")
  expect on_cards(tab) == ["B-01: {death}"] and on_rows(tab) == ["S-1: {death}"]
  expect tab.is_visible("None so far") and page.cards(tab, "suspect").is_empty()

  offer(tab, "B-01", "S-2")
  expect alerts(tab) == ["It won't last until 14:00, so the plan has a swap: B-02 at 11:45."]
  tab.click("Cancel")

  tab.click("History")
  tab.click("Delete the run of B-01 that ended 2027-03-01 06:00")
  tab.click("Board")
  expect on_cards(tab).is_empty() and on_rows(tab).is_empty()
  offer(tab, "B-01", "S-2")
  expect alerts(tab) == ["It should last until 14:00."]
}

test "each note goes with its own part's next ordinary run" {
  set_time_limit(120s)
  var site = steady_board()
  add_run(edit site, 0, 0, 0, 400)
  tab = open_at(6, site)

  // The 90% above the reserve would last six hours at twice the usual 7.5%, less a margin.
  expect notes(tab, "B-01")[0] == "Lasts only 5 h 30"

  record_run(tab, "B-02", "S-1", 40, 480, to: "Ready")
  expect on_cards(tab) == ["B-01: {death}"] and on_rows(tab).is_empty()

  lend(tab, "B-01", "S-1")
  open_form(tab, "B-01", "Ready")
  type_reading(tab, "B-01", 99, 10)
  expect alerts(tab).is_empty()
  tab.click("Record handover")
  expect on_cards(tab) == ["B-01: {death}"]

  record_run(tab, "B-01", "S-2", 40, 480, to: "Ready")
  expect on_cards(tab).is_empty()
}

test "a swap that reports a death already plans the next battery for that scanner" {
  set_time_limit(120s)
  tab = open_at(6, steady_board())
  lend(tab, "B-01", "S-1")
  offer(tab, "B-02", "S-1 (has B-01)")
  type_reading(tab, "B-01", 0, 400)

  // By then B-01 has been charged, and is the weakest battery that can finish the shift.
  expect alerts(tab)
    == [warning("2.0", "2.0"), "It won't last until 14:00, so the plan has a swap: B-01 at 11:50."]
}

test "both halves of a pair have the note" {
  set_time_limit(120s)
  var site = steady_board()
  site.add_battery("B-07", 100, 0)
  site.add_scanner("S-4", 0)
  for _ in 0..12 { add_run(edit site, 6, 3, 40, 480) }
  add_run(edit site, 6, 3, 0, 20)
  tab = open_at(6, site)
  note = "Fast run: B-07 in S-4. Allowing 3.0× the drain."
  expect on_cards(tab) == ["B-07: {note}"] and on_rows(tab) == ["S-4: {note}"]
}

test "after a repair, the form says why the scanner's next battery has a swap" {
  set_time_limit(120s)
  var site = steady_board()
  add_run(edit site, 0, 1, 0, 400)
  site.record_repair(1, 0)
  tab = open_at(6, site)
  note = "Fast run: B-01 in S-2. Allowing 2.0× the drain."
  expect on_rows(tab) == ["S-2: {note}"]

  offer(tab, "B-04", "S-2")
  expect alerts(tab) == ["It won't last until 14:00, so the plan has a swap: B-01 at 11:15."]
  expect tab.texts(css("dialog .fast-run")) == [note]
  tab.type("Scanner", "S-1")
  expect tab.texts(css("dialog .fast-run")).is_empty()
  tab.click("Cancel")

  // The reading that ends the allowance ends the note too.
  lend(tab, "B-04", "S-2")
  offer(tab, "B-03", "S-2 (has B-04)")
  type_reading(tab, "B-04", 40, 480)
  expect alerts(tab) == ["It should last until 14:00."]
  expect tab.texts(css("dialog .fast-run")).is_empty()
}
