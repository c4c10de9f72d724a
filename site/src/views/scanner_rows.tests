// Each of these is at 14:00 on the steady board, unless it says otherwise.
import test_tabs { css, wait }
import ../rules/fixtures { add_run, end_of_shift, in_scanner, set_aside }
import ../rules/units { hour }
import ../rules/warehouse { Reading }
import ./page { alerts, marked, open_at, placed, read_in, saved_site, sent, start }

with test_tabs

const record = "Record shift change"

test "every entry can be changed, and it's those that are recorded" {
  set_time_limit(120s)
  var site = end_of_shift(until: start)
  site.add_area("Dock")
  site.add_battery("B-07", 100, 0)
  site.move(6, :charging, Reading { charge: 50, at: start - 2 * hour })
  tab = open_at(14, set_aside(site, [5]))
  read_in(tab, [40, 40, 40])
  for (scanner, battery) in [("S-1", "B-06 (Suspect)"), ("S-2", "B-05"), ("S-3", "B-04")] {
    tab.type("Battery for {scanner}", battery)
  }

  tab.type("B-06's charge (%)", "")
  expect tab.is_visible("Enter a charge from 0 to 100 for B-06.") and tab.is_disabled(record)
  tab.type("B-06's charge (%)", "85")
  tab.type("Work area for S-1", "Dock")
  tab.type("S-1 is needed until", "18:30")
  expect tab.value("B-07's charge (%)") == "100"
    and tab.count(css("input[aria-label^='B-01']")) == 0
  tab.type("B-07's charge (%)", "93")
  tab.type("Place for B-07", "Ready")
  tab.click(record)

  after = saved_site(tab).batteries
  expect (after[5].place, after[5].charge)
    == (in_scanner(0, area: 1, until: start + 4 * hour + 30), 85)
  expect (after[6].place, after[6].charge) == (:ready, 93)
}

test "entries are kept until a reading or a tick changes" {
  set_time_limit(120s)
  tab = open_at(14, end_of_shift(until: start))
  read_in(tab, [40, 40, 40])
  for change in ["reading", "tick"] {
    first = sent(tab)
    tab.type("Battery for S-1", "Nothing")
    tab.type("Place for B-02", "Suspect")
    tab.click("Back")
    tab.click("Next")
    expect sent(tab) == ["Nothing", first[1], first[2]]
    expect placed(tab) == ["B-01 Charging", "B-02 Suspect", "B-03 Charging"]

    tab.click("Back")
    if change == "tick" { tab.click("B-03 from S-3") } else { tab.type("B-01's charge (%)", "41") }
    tab.click("Next")
    expect not sent(tab).has("Nothing") and placed(tab)[1] == "B-02 Charging"
  }

  expect sent(tab).size == 2
}

test "the clock changes no entry, but the sheet is judged and dated when it's recorded" {
  set_time_limit(120s)
  var site = end_of_shift(until: start)
  site.move(3, :charging, Reading { charge: 90, at: start })
  tab = open_at(14, site)
  read_in(tab, [40, 40, 40])
  (lent, places) = (sent(tab), placed(tab))
  tab.type("S-2 is needed until", "14:10")
  tab.press("tab")
  expect not tab.is_disabled(record)

  wait(10m + 10s)
  expect (sent(tab), placed(tab)) == (lent, places) and tab.value("B-04's charge (%)") == "90"
  expect marked(tab) == ["S-2"] and alerts(tab) == ["The time that it's needed until has passed."]
  expect tab.is_disabled(record)

  tab.type("S-2 is needed until", "22:00")
  tab.press("tab")
  tab.click(record)
  expect saved_site(tab).batteries.all(it => it.since == start + 10)
  expect saved_site(tab).runs[72..].all(it => it.minutes == 8 * hour and it.ended == start + 10)
}

test "setting aside half of a pair comes with the form's warning" {
  set_time_limit(120s)
  var site = fixtures.steady_board()
  site.add_battery("B-07", 100, 0)
  site.add_scanner("S-4", 0)
  for _ in 0..12 { add_run(edit site, 6, 3, 10, 8 * hour) }
  site.move(6, in_scanner(3, until: start), Reading { charge: 100, at: start - 8 * hour })
  tab = open_at(22, site)
  tab.click("Shift change")
  tab.type("B-07's charge (%)", "10")
  tab.click("Next")
  expect alerts(tab).is_empty()
  tab.type("Place for B-07", "Suspect")
  expect alerts(tab)
    == ["It has only been used with S-4, so its history doesn't show that the battery is at fault."]
}

test "a time used that can't be read holds the sheet up" {
  set_time_limit(120s)
  tab = open_at(14, end_of_shift(until: start))
  tab.click("Shift change")
  for battery in ["B-01", "B-02", "B-03"] { tab.type("{battery}'s charge (%)", "40") }
  tab.type("Minutes that B-02 was used", "75")
  tab.click("Next")
  expect not tab.is_visible(record)
  tab.type("Minutes that B-02 was used", "15")
  tab.click("Next")
  expect tab.is_visible(record)
}
