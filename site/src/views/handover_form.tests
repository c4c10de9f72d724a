import test_tabs { css, open_tab }
import ./page { alerts, cards, move, notes }

with test_tabs

test "a battery can't be put on a charger until a slot is free" {
  tab = open_tab("/")
  tab.click("Hand over B-06")
  expect alerts(tab) == ["Every charger slot is taken. Free one first, or let this battery wait."]
  expect tab.is_disabled("Record handover")
  tab.press_in("B-06's charge (%)", "enter")
  tab.click("Cancel")
  expect cards(tab, "waiting") == ["B-06", "B-19"]

  move(tab, "B-03", "Ready")
  move(tab, "B-06", "Charging")
  expect cards(tab, "charging") == ["B-06", "B-11", "B-16", "B-17"]

  // The 59% that it lacks takes 107 of a full charge's 180 minutes.
  expect notes(tab, "B-06")[0] == "Full at 10:57"
}

test "a battery that comes back has its drain worked out, and can't have gained charge" {
  tab = open_tab("/")
  tab.click("Hand over B-01")
  expect tab.value("Hours that B-01 was used") == "3"
  expect tab.value("Minutes that B-01 was used") == "10"
  tab.type("B-01's charge (%)", "62")
  expect tab.has_text(css(".run-note"), "It went into S-1 at 06:00 with 100%. That's 12.0% an hour")
  tab.type("B-01's charge (%)", "")
  expect tab.is_disabled("Record handover")
  tab.type("B-01's charge (%)", "140")
  expect tab.is_disabled("Record handover")
  tab.press("escape")

  tab.click("Hand over B-20")
  tab.click("Record handover")
  tab.click("Hand over B-20")
  tab.type("B-20's charge (%)", "93")
  expect alerts(tab) == ["A battery can't come back with more charge than it went out with."]
}

test "handing a battery to a scanner that has one takes the other back" {
  tab = open_tab("/")
  tab.click("Hand over B-02")
  tab.type("Scanner", "S-2 (has B-05)")
  tab.type("Work area", "Mezzanine")
  tab.type("B-05's charge (%)", "")
  expect tab.is_disabled("Record handover")
  tab.type("B-05's charge (%)", "71")
  expect alerts(tab) == ["It should last until 14:00."]
  tab.click("Record handover")
  expect notes(tab, "B-02") == ["S-2 · Mezzanine", "Lasts until 14:00"]
  expect cards(tab, "waiting") == ["B-05", "B-06", "B-19"]
  expect tab.texts(css("article[aria-label='B-05'] .gauge")) == ["71%"]
}

test "a reading that's typed for one scanner's battery isn't kept for another's" {
  tab = open_tab("/")
  tab.click("Hand over B-02")
  tab.type("Scanner", "S-2 (has B-05)")
  tab.type("B-05's charge (%)", "3")
  tab.type("Scanner", "S-7 (has B-12)")
  expect tab.value("B-12's charge (%)") != "3"
}

test "a low battery goes out with the swap that the form promised" {
  tab = open_tab("/")
  tab.click("Hand over B-19")
  tab.click(css("dialog .segmented button", text: "In use"))
  tab.type("Scanner", "S-1 (has B-01)")

  // It has 6% above the reserve, which is about 40 minutes' worth. The rest of the shift takes
  // about 45%, and the emptiest battery that will have that much by then is B-16, with 59%.
  expect alerts(tab) == ["It won't last until 14:00, so the plan has a swap: B-16 at 09:50."]
  tab.click("Record handover")
  expect notes(tab, "B-19") == ["S-1 · Dry goods", "Swap for B-16 at 09:50"]
}

test "setting aside half of a pair comes with a warning" {
  tab = open_tab("/")
  tab.click("Hand over B-09")
  expect alerts(tab).is_empty()
  tab.click(css("dialog .segmented button", text: "Suspect"))
  expect alerts(tab)
    == ["It has only been used with S-6, so its history doesn't show that the battery is at fault."]
}

test "a move can be undone and redone, and outlasts a reload" {
  tab = open_tab("/")
  expect tab.is_disabled("Undo")
  move(tab, "B-15", "Suspect")
  tab.click("Undo")
  expect cards(tab, "suspect") == ["B-18"]
  tab.click("Redo")
  tab.reload()
  expect cards(tab, "suspect") == ["B-15", "B-18"]
}

test "two tabs can't both take the last slot, or undo each other's work" {
  first = open_tab("/")
  move(first, "B-03", "Ready")
  second = open_tab("/")
  first.click("Hand over B-06")
  second.click("Hand over B-19")
  second.click("Record handover")
  expect not first.is_visible("Record handover") and first.is_disabled("Undo")
  expect cards(first, "charging") == ["B-11", "B-16", "B-17", "B-19"]
}
