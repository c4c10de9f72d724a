// Each of these is at 14:00 on the steady board.
import test_tabs { css, open_tab }
import ../rules/fixtures { end_of_shift, one_still_out }
import ../rules/starter
import ./page { cards, move, open_at, plant, read_in, saved, saved_site, start }

with test_tabs

const record = "Record shift change"

const out_of_date =
  "Another tab has changed the board since this sheet was opened, so none of it was recorded."

test "closing a sheet asks first once it has been typed in, and saves nothing" {
  set_time_limit(120s)
  tab = open_at(14, end_of_shift(until: start))
  before = saved(tab)
  tab.click("Shift change")
  tab.click("Cancel")
  expect tab.count(css("dialog")) == 0

  tab.click("Shift change")
  tab.type("B-01's charge (%)", "40")
  for _ in 0..3 {
    tab.press("escape")
    expect tab.is_visible(question)
    tab.click("Keep it open")
    expect tab.value("B-01's charge (%)") == "40"
  }

  tab.click("Cancel")
  tab.click("Discard it")
  expect tab.count(css("dialog")) == 0 and saved(tab) == before and tab.is_disabled("Undo")
  tab.click("Shift change")
  expect tab.value("B-01's charge (%)") == ""
}

test "a loan that the sheet was to end still runs, if the sheet is closed" {
  set_time_limit(120s)
  site = one_still_out(until: start)
  tab = open_at(14, site)
  read_in(tab, [40, 40])
  for battery in ["B-01", "B-02"] { tab.type("Place for {battery}", "Suspect") }
  tab.click("End S-3's loan at 17:35")
  tab.click("Cancel")
  tab.click("Discard it")
  expect saved_site(tab) == site and tab.is_disabled("Undo")
}

test "in Practice, where nothing has to be typed, a tick is enough to be asked about" {
  set_time_limit(120s)
  tab = open_tab("/")
  tab.click("Shift change")
  tab.click("B-01 from S-1")
  tab.click("Cancel")
  expect tab.is_visible(question)
}

test "when another tab saves, the sheet says so, and can be started again" {
  set_time_limit(120s)
  tab = open_at(14, end_of_shift(until: start))
  read_in(tab, [40, 40, 40])
  other = open_tab("/")
  move(other, "B-04", "Suspect")
  theirs = saved(other)
  expect tab.is_visible(out_of_date) and not tab.is_visible(record)

  tab.click("Start again")
  expect tab.value("B-01's charge (%)") == "" and saved(tab) == theirs
}

test "a sheet records nothing over a save that it hadn't heard of, or that took its batteries away" {
  set_time_limit(120s)
  tab = open_at(14, end_of_shift(until: start))
  read_in(tab, [40, 40, 40])
  theirs = starter.numbered(1, 1, 0, 0)
  is_heard = each(true, false)
  plant(tab, theirs, is_heard: is_heard)
  if not is_heard { tab.click(record) }
  expect tab.is_visible(out_of_date) and saved_site(tab) == theirs
  tab.click("Close")
  expect cards(tab, "ready") == ["B-01"]
}

test "a double click on Next doesn't record the sheet" {
  set_time_limit(120s)
  tab = open_tab("/")
  for _ in 0..5 { tab.click("Skip an hour") }
  tab.resize(1280, 500)
  tab.click("Shift change")
  tab.double_click("Next")
  expect tab.is_visible(record)
}
