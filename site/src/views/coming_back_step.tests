// Each of these is at 14:00 on the steady board, unless it's in Practice.
import test_tabs { BrowserTab, css, open_tab }
import ../rules/fixtures { end_of_shift, in_scanner }
import ../rules/units { hour }
import ../rules/warehouse { Reading, Warehouse }
import ./page { open_at, start }

with test_tabs

fn sheet_for(site: Warehouse) -> BrowserTab {
  tab = open_at(14, site)
  tab.click("Shift change")
  tab
}

fn ticks(tab: BrowserTab) -> List<(Text, Bool)> {
  tab.texts(css("dialog .tick")).map(label => (label, tab.is_checked(label)))
}

test "Enter moves through the charges, and the sheet can't go on until it has them all" {
  tab = sheet_for(end_of_shift(until: start))
  expect ticks(tab) == [("B-01 from S-1", true), ("B-02 from S-2", true), ("B-03 from S-3", true)]
  for name in ["B-01", "B-02", "B-03"] {
    expect tab.value("{name}'s charge (%)") == ""
    expect tab.value("Hours that {name} was used") == "8"
    expect tab.value("Minutes that {name} was used") == "0"
  }

  for (name, charge) in [("B-01", "40"), ("B-02", "42"), ("B-03", "38")] {
    expect tab.is_focused("{name}'s charge (%)") and tab.is_disabled("Next")
    tab.type("{name}'s charge (%)", charge)
    tab.press("enter")
  }

  expect tab.is_focused("Next") and not tab.is_disabled("Next")
  expect tab.texts(css("dialog td p"))[2]
    == "It went into S-3 at 06:00 with 100%. That's 7.8% an hour, where 7.5% was expected."
}

test "the batteries are in the scanners' order, and are ticked if they're due within 30 minutes" {
  var site = fixtures.steady_board()
  for scanner, (battery, due) in [(5, 31), (3, -120), (0, 30)] {
    reading = Reading { charge: 100, at: start - 8 * hour }
    site.move(battery, in_scanner(scanner, until: start + due), reading)
  }

  tab = sheet_for(site)
  expect ticks(tab) == [("B-06 from S-1", false), ("B-04 from S-2", true), ("B-01 from S-3", true)]
  expect tab.is_visible("It stays in its scanner, and is due back at 14:31.")

  tab.click("B-06 from S-1")
  tab.click("B-04 from S-2")
  tab.type("B-06's charge (%)", "40")
  tab.press("enter")
  expect tab.is_focused("B-01's charge (%)") and tab.is_visible("1 reading to go.")
  tab.type("B-01's charge (%)", "40")
  expect not tab.is_disabled("Next")
}

test "a battery that has gained charge is marked, and holds the sheet up" {
  var site = end_of_shift(until: start)
  site.move(0, site.batteries[0].place, Reading { charge: 90, at: start - 8 * hour })
  tab = sheet_for(site)
  for (name, charge) in [("B-01", "95"), ("B-02", "40"), ("B-03", "40")] {
    tab.type("{name}'s charge (%)", charge)
  }

  tab.press("enter")
  expect tab.is_disabled("Next") and tab.is_focused("B-01's charge (%)")
  expect tab.texts(css("tr:has(.at-fault) .tick")) == ["B-01 from S-1"]
  expect tab.texts(css(".at-fault"))
    == ["A battery can't come back with more charge than it went out with. It had 90%."]

  tab.type("B-01's charge (%)", "140")
  tab.press("enter")
  expect tab.is_disabled("Next") and tab.texts(css(".if-mistyped")).size == 1
  tab.type("B-01's charge (%)", "90")
  expect not tab.is_disabled("Next") and tab.texts(css(".if-mistyped")).is_empty()
}

test "in Practice the gauges read themselves" {
  tab = open_tab("/")
  tab.click("Hand over B-01")
  gauge = tab.value("B-01's charge (%)")
  tab.click("Cancel")

  tab.click("Shift change")
  expect ticks(tab).size == 8 and ticks(tab).all(it => not it.1)
  tab.click("B-01 from S-1")
  expect tab.value("B-01's charge (%)") == gauge and not tab.is_disabled("Next")

  // What's typed after Enter replaces the next gauge's reading.
  tab.click("B-05 from S-2")
  tab.press_in("B-01's charge (%)", "enter")
  tab.press("7")
  expect tab.value("B-05's charge (%)") == "7"
}
