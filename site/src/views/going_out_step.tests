// The ticket's cases. Each is at 14:00 on the steady board, unless it says otherwise.
import test_tabs { BrowserTab, css, wait }
import ../rules/diagnosis
import ../rules/fixtures { add_run, end_of_shift, set_aside, steady_board }
import ../rules/starter
import ../rules/units { hour }
import ../rules/warehouse { Reading, Warehouse }
import ./page {
  alerts, cards, marked, notes, open_at, placed, read_in, saved, saved_site, sent, start,
}

with test_tabs

const record = "Record shift change"
const lasts = "It should last until 22:00."

fn going_out(site: Warehouse, charges: [Int] = [40, 40, 40], at: Int = 14) -> BrowserTab {
  tab = open_at(at, site)
  read_in(tab, charges)
  tab
}

test "a whole shift change is recorded in one press, and one Undo takes it all back" {
  set_time_limit(120s)
  site = end_of_shift(until: start)
  tab = going_out(site, charges: [40, 42, 38])
  lent = sent(tab)
  expect lent.sorted() == ["B-04", "B-05", "B-06"] and alerts(tab) == List<Text>.filled(3, lasts)
  expect tab.value("S-1 is needed until") == "22:00" and tab.value("B-04's charge (%)") == "100"
  expect placed(tab) == ["B-01 Charging", "B-02 Charging", "B-03 Charging"]

  // Enter has just been moving through the charges, so here it mustn't record.
  tab.press_in("B-04's charge (%)", "enter")
  expect saved_site(tab) == site

  tab.click(record)
  expect not tab.is_visible(record) and cards(tab, "charging") == ["B-01", "B-02", "B-03"]
  for at, battery in lent {
    expect notes(tab, battery) == ["S-{at + 1} · Main floor", "Lasts until 22:00"]
  }

  expect saved_site(tab).runs.size == 75
  expect saved_site(tab).runs[72..].map(it => (it.charge_back, it.minutes, it.ended))
    == [(40, 480, start), (42, 480, start), (38, 480, start)]

  tab.click("Undo")
  expect saved_site(tab) == site and tab.is_disabled("Undo")
  expect cards(tab, "in_use") == ["B-01", "B-02", "B-03"]
}

test "a battery that has died is a fast run, and its scanner's next one has a swap" {
  set_time_limit(120s)
  tab = open_at(14, end_of_shift(until: start))
  read_in(tab, [0, 40, 40])
  tab.click("Back")
  tab.type("Hours that B-01 was used", "6")
  tab.type("Minutes that B-01 was used", "40")
  tab.click("Next")

  shown = alerts(tab)
  expect shown[0].starts_with("That's a fast run for B-01 in S-1.") and shown[2..] == [lasts, lasts]
  swap = shown[1].strip_prefix("It won't last until 22:00, so the plan has a swap: ")
      ?.strip_suffix(".")
    else ""
  expect "19:00" <= swap[swap.size - 5..] <= "20:15"

  battery = sent(tab)[0]
  tab.click(record)
  expect tab.count(css("article .badge.danger")) == 0
  tab.click("Plan")
  expect tab.is_visible("{battery}, then swap to {swap}")
  after = saved_site(tab)
  expect diagnosis.Diagnosis(after.runs, after.areas).blamed().is_empty()
}

test "freed slots are refilled, and batteries that have just come back can go out in any scanner" {
  set_time_limit(120s)
  var site = end_of_shift(until: start)
  for id in 3..6 {
    site.move(id, :charging, Reading { charge: 100, at: start - hour })
  }

  tab = going_out(site)
  expect sent(tab).sorted() == ["B-04", "B-05", "B-06"]
  expect placed(tab) == ["B-01 Charging", "B-02 Charging", "B-03 Charging"]

  tab.type("Battery for S-1", "B-02")
  tab.type("Battery for S-2", "B-01")
  tab.type("Battery for S-3", "B-06")
  expect tab.value("B-02's charge (%)") == "40"
  expect placed(tab) == ["B-03 Charging", "B-04 Charging", "B-05 Charging"]
  tab.click(record)

  expect cards(tab, "charging") == ["B-03", "B-04", "B-05"]
  for (battery, scanner) in [("B-02", "S-1"), ("B-01", "S-2")] {
    expect notes(tab, battery)[0] == "{scanner} · Main floor"
    expect notes(tab, battery)[1].starts_with("Swap for")
      and notes(tab, battery)[1].ends_with("at 17:50")
  }

  expect saved_site(tab).runs[72..].map(it => (it.setup.battery, it.setup.scanner))
    == [(0, 0), (1, 1), (2, 2)]
}

test "a battery that's chosen twice, or too many on the chargers, is refused with its rows marked" {
  set_time_limit(120s)
  tab = going_out(end_of_shift(until: start, slots: 2))
  before = saved(tab)
  for (scanner, battery) in [("S-3", "B-06"), ("S-1", "B-04"), ("S-2", "B-04")] {
    tab.type("Battery for {scanner}", battery)
  }

  expect marked(tab) == ["S-1", "S-2"] and tab.is_disabled(record)
  expect alerts(tab) == List<Text>.filled(2, "That battery is chosen for more than one scanner.")
  expect tab.is_visible("It can't be recorded as it is. See S-1 and S-2.")

  tab.type("Battery for S-2", "B-05")
  tab.type("Place for B-03", "Charging")
  expect marked(tab) == ["B-01", "B-02", "B-03"] and tab.is_disabled(record)
  expect alerts(tab) == List<Text>.filled(
    3,
    "Every charger slot is taken. Free one first, or let this battery wait.",
  )
  expect saved(tab) == before

  tab.type("Place for B-03", "Waiting")
  tab.click(record)
  expect cards(tab, "charging") == ["B-01", "B-02"] and cards(tab, "waiting") == ["B-03"]
}

test "two loans can't count on one spare, until one of them is shortened" {
  set_time_limit(120s)
  tab = going_out(set_aside(end_of_shift(until: start, slots: 0), [4, 5]))
  expect sent(tab).count(it => it == "Nothing") == 1
  expect alerts(tab).has("It's a gap. The plan had no batteries left to cover it.")

  tab.type("Battery for S-1", "B-01")
  tab.type("Battery for S-2", "B-02")
  tab.type("Battery for S-3", "Nothing")
  tab.type("Place for B-03", "Suspect")
  expect marked(tab) == ["S-2"] and tab.is_disabled(record)
  expect alerts(tab)[0] == "It won't last until 22:00, so the plan has a swap: B-04 at 17:50."
  expect tab.is_visible("The scanner would run low at 17:50, and no spare could take over.")

  tab.click("Lend it only until 17:50")
  expect tab.value("S-1 is needed until") == "22:00" and tab.value("S-2 is needed until") == "17:50"
  tab.click(record)
  expect notes(tab, "B-01") == ["S-1 · Main floor", "Swap for B-04 at 17:50"]
  expect notes(tab, "B-02") == ["S-2 · Main floor", "Lasts until 17:50"]
  expect cards(tab, "suspect") == ["B-03", "B-05", "B-06"]
}

test "on a new board at 05:45, the loans come shortened and are recorded as they are" {
  set_time_limit(120s)
  tab = open_at(5, starter.numbered(3, 3, 2, start))
  wait(45m + 10s)
  tab.click("Shift change")
  expect tab.is_visible("No battery is out, so nothing is coming back.")
  tab.click("Next")
  shortened = "The plan's loan was shortened, since it would run low with no spare."
  expect tab.texts(css(".outlook"))
    == List<Text>.filled(3, "{shortened} It should last until 13:45.")
  tab.click(record)
  for battery in ["B-01", "B-02", "B-03"] { expect notes(tab, battery)[1] == "Lasts until 13:45" }
}

test "at 22:00 nothing goes out, and the fullest batteries get the slots" {
  set_time_limit(120s)
  tab = going_out(end_of_shift(until: start, slots: 2), charges: [40, 42, 38], at: 22)
  expect sent(tab).is_empty()
  expect tab.is_visible("No shift will be under way in 30 minutes, so nothing goes out.")
  expect placed(tab) == ["B-01 Charging", "B-02 Charging", "B-03 Waiting"]
  tab.click(record)
  expect cards(tab, "in_use").is_empty() and cards(tab, "charging") == ["B-01", "B-02"]
}

test "a suggested swap that has been added is on the sheet" {
  set_time_limit(120s)
  var site = steady_board()
  site.add_battery("B-07", 100, 0)
  site.add_scanner("S-4", 0)
  for _ in 0..12 { add_run(edit site, 6, 3, 10, 8 * hour) }
  tab = open_at(6, site)
  tab.click("Diagnosis")
  tab.click("Add to the plan: B-07 or S-4?")
  tab.click("Board")
  trials = saved_site(tab).trials
  expect trials.size == 2 and trials[0].battery == 6 and trials[1].scanner == 3

  read_in(tab, [])
  for trial in trials {
    expect sent(tab)[trial.scanner] == site.batteries[trial.battery].name
    expect alerts(tab)[trial.scanner]
      .starts_with("It won't last until 14:00, so the plan has a swap")
  }

  tab.click(record)
  expect trials.all(it => saved_site(tab).battery_in(it.scanner) == it.battery)
}
