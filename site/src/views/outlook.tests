// Each of these starts at 06:00, and its loans run until 14:00 unless it says otherwise.
import test_tabs { BrowserTab, css, wait }
import ./page { alerts, cards, lend, notes, offer, open_form, own_warehouse }

with test_tabs

fn battery(number: Int) -> Text { "B-{number.zero_pad(2)}" }

// It's 10:00, and B-01 is due to be swapped for B-02. B-03 to B-11 are in S-2 to S-10.
fn swap_is_due() -> BrowserTab {
  tab = own_warehouse(12, 10, slots: 4)
  lend(tab, "B-01", "S-1", charge: 55)
  for number in 2..=10 { lend(tab, battery(number + 1), "S-{number}") }
  wait(4h + 10s)
  tab
}

// It's 10:00, and B-01 to B-10 are in S-1 to S-10, with no swap planned.
fn all_went_out_full() -> BrowserTab {
  tab = own_warehouse(12, 10, slots: 4)
  for number in 1..=10 { lend(tab, battery(number), "S-{number}") }
  wait(4h + 10s)
  tab
}

// When each of these batteries is needed until, as its form has it.
fn loan_ends(tab: BrowserTab, first: Int, last: Int) -> List<Text> {
  var ends = List<Text>()
  for number in first..=last {
    open_form(tab, battery(number), "In use")
    ends.push(tab.value("Needed until"))
    tab.click("Cancel")
  }

  ends
}

fn warning_of(scanners: Str) -> Text {
  "Going by these readings, {scanners} will run low with no spare. That doesn't hold up this loan."
}

test "a planned swap is recorded in one press, though its reading shows other scanners to be short" {
  set_time_limit(120s)
  tab = swap_is_due()
  board = tab.texts(css("article"))
  tab.click("Do: Swap B-01 for B-02 in S-1")
  tab.type("B-01's charge (%)", "10")
  expect not tab.is_disabled("Record handover")
  expect alerts(tab)
    == ["It should last until 14:00.", warning_of("S-4, S-5, S-6, S-7, S-8, S-9, and S-10")]
  tab.click("Record handover")

  expect notes(tab, "B-02") == ["S-1 · Main floor", "Lasts until 14:00"]
  expect cards(tab, "waiting") == ["B-01"]
  expect tab.texts(css("article[aria-label='B-01'] .gauge")) == ["10%"]
  expect loan_ends(tab, 2, 11) == List.filled(10, "14:00")
  for number in 4..=10 {
    expect notes(tab, battery(number + 1))
      == ["S-{number} · Main floor", "Runs low at 12:15, with no spare"]
  }

  tab.click("History")
  expect tab.texts(css("tbody td"))[1..7] == ["B-01", "S-1", "Main floor", "55%", "10%", "4 h"]

  tab.click("Undo")
  expect tab.is_visible("No battery has come back from a scanner yet.")
  tab.click("Board")
  expect tab.texts(css("article")) == board
}

test "a planned swap whose reading is much as expected has no warning" {
  set_time_limit(120s)
  tab = swap_is_due()
  tab.click("Do: Swap B-01 for B-02 in S-1")
  tab.type("B-01's charge (%)", "25")
  expect alerts(tab) == ["It should last until 14:00."]
  tab.click("Record handover")
  expect notes(tab, "B-02") == ["S-1 · Main floor", "Lasts until 14:00"]
}

test "a swap that wasn't planned isn't held up by its reading either" {
  set_time_limit(120s)
  tab = all_went_out_full()
  offer(tab, "B-11", "S-1 (has B-01)")
  tab.type("B-01's charge (%)", "40")
  expect not tab.is_disabled("Record handover")
  expect alerts(tab)
    == ["It should last until 14:00.", warning_of("S-3, S-4, S-5, S-6, S-7, S-8, S-9, and S-10")]
  tab.click("Record handover")
  expect notes(tab, "B-11") == ["S-1 · Main floor", "Lasts until 14:00"]
}

test "a loan's own shortfall is judged with the new reading, and only that loan has to be cut" {
  set_time_limit(120s)
  tab = all_went_out_full()
  offer(tab, "B-11", "S-1 (has B-01)")
  tab.type("B-01's charge (%)", "10")
  expect tab.is_visible("The scanner would run low at 13:15, and no spare could take over.")
  expect tab.is_disabled("Record handover")

  tab.click("Lend it only until 13:15")
  expect not tab.is_disabled("Record handover")
  tab.click("Record handover")
  expect notes(tab, "B-11") == ["S-1 · Main floor", "Lasts until 13:15"]
  expect loan_ends(tab, 2, 10) == List.filled(9, "14:00")
}

test "a battery that's read and left in its scanner isn't held up by its reading" {
  set_time_limit(120s)
  tab = all_went_out_full()
  offer(tab, "B-01", "S-1 (has B-01)", charge: 55, until: "12:00")
  expect not tab.is_disabled("Record handover")
  expect alerts(tab)
    == ["It should last until 12:00.", warning_of("S-4, S-5, S-6, S-7, S-8, S-9, and S-10")]
  tab.click("Record handover")
  expect notes(tab, "B-01") == ["S-1 · Main floor", "Lasts until 12:00"]
}

test "a swap that takes another scanner's spare is refused until that loan is cut short" {
  set_time_limit(120s)
  tab = own_warehouse(3, 2)
  lend(tab, "B-01", "S-1", charge: 55)
  lend(tab, "B-03", "S-2", charge: 55, until: "10:00")
  wait(3h + 45m + 10s)

  offer(tab, "B-02", "S-2 (has B-03)")
  tab.type("B-03's charge (%)", "25")
  expect tab.is_visible("This would leave S-1 to run low with no spare.")
  expect tab.is_disabled("Record handover")

  tab.click("End S-1's loan at 13:45")
  expect alerts(tab) == ["It should last until 14:00."]
  tab.click("Record handover")
  expect notes(tab, "B-02") == ["S-2 · Main floor", "Lasts until 14:00"]
  expect loan_ends(tab, 1, 1) == ["13:45"]
}

test "only the scanner whose spare is taken has to be cut short, and the rest are just named" {
  set_time_limit(120s)
  tab = own_warehouse(5, 4, slots: 0)
  lend(tab, "B-01", "S-1", charge: 55)
  lend(tab, "B-03", "S-2", charge: 45, until: "09:00")
  lend(tab, "B-04", "S-3")
  lend(tab, "B-05", "S-4")
  wait(3h + 10s)

  offer(tab, "B-02", "S-2 (has B-03)")
  tab.type("B-03's charge (%)", "10")
  expect tab.texts(css("dialog .danger p")) == ["This would leave S-1 to run low with no spare."]
  expect tab.texts(css("dialog .warning")) == [warning_of("S-3 and S-4")]
  expect tab.count(css("dialog .alert button")) == 1 and tab.is_disabled("Record handover")

  tab.click("End S-1's loan now")
  expect alerts(tab) == ["It should last until 14:00.", warning_of("S-3 and S-4")]
  tab.click("Record handover")
  expect notes(tab, "B-02") == ["S-2 · Main floor", "Lasts until 14:00"]
  expect loan_ends(tab, 4, 5) == ["14:00", "14:00"]
}
