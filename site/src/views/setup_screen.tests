import test_tabs { BrowserTab, css, open_tab }
import ../rules/fixtures { hungry_board }
import ./page { cards, notes, open_at, verdict }

with test_tabs

test "the slots can't be cut below the batteries that are in them" {
  tab = open_tab("/")
  tab.click("Setup")
  tab.type("Charger slots", "3")
  tab.type("Full charge (min)", "100")
  tab.click("Save")
  expect tab.is_visible("More batteries than that are charging. Take some off first.")
  expect tab.is_disabled("Undo")

  tab.type("Charger slots", "6")
  tab.click("Save")
  tab.click("Board")
  expect tab.texts(css(".count"))[0] == "4 of 6"

  // B-16 went on at 08:25 with 12%, and now gains a percent a minute.
  expect notes(tab, "B-16")[0] == "Full at 09:53"
  expect notes(tab, "B-19")[0] == "Gets a slot now"
}

test "shifts can't add up to more than a day, and the form follows Undo" {
  tab = open_tab("/")
  tab.click("Setup")
  tab.type("Hours in a shift", "10")
  tab.type("Shifts a day", "3")
  expect tab.is_visible("Those shifts add up to more than a day.") and tab.is_disabled("Save")

  tab.type("Shifts a day", "2")
  tab.type("First shift starts", "07:30")
  tab.click("Save")
  expect tab.is_visible("Follow the plan to 17:30")
  tab.click("Undo")
  expect tab.value("Hours in a shift") == "8"
}

test "a name that's taken is turned down" {
  tab = open_tab("/")
  tab.click("Setup")
  tab.type("Name of B-01", "b-02")
  tab.press("enter")
  expect tab.is_visible("That name is already in use.") and tab.value("Name of B-01") == "B-01"

  tab.type("Name of B-01", "Old red")
  tab.press("enter")
  tab.click("Board")
  expect cards(tab, "in_use")[0] == "Old red"
}

test "new equipment joins the plan, and a spare scanner leaves it" {
  tab = open_tab("/")
  tab.click("Setup")
  for (kind, name) in [("area", "Yard"), ("scanner", "S-9"), ("battery", "B-21")] {
    tab.type("New {kind}", name)
    tab.click("Add {kind}")
  }

  tab.type("Area of S-9", "Yard")
  tab.type("Duty of S-1", "Retired")
  expect tab.is_visible("Take its battery back before you retire it.")
  expect tab.value("Duty of S-1") == "working"
  tab.type("Duty of S-1", "Spare")

  tab.click("Plan")
  expect tab.texts(css("section[aria-label='Next shift'] .title b")).join(" ")
    == "S-2 S-3 S-4 S-5 S-6 S-7 S-8 S-9"
  expect tab.texts(css("section[aria-label='Next shift'] .title small")).last() == "Yard"
  tab.click("Board")
  expect cards(tab, "waiting") == ["B-06", "B-19", "B-21"]
}

test "a retired battery leaves the board until it's restored" {
  tab = open_tab("/")
  tab.click("Setup")
  tab.click("Retire B-18")
  tab.click("Board")
  expect cards(tab, "suspect").is_empty()
  expect tab.is_visible("B-04, B-15, S-3, and Freezer")

  tab.click("Setup")
  tab.click("Restore B-18")
  tab.click("Board")
  expect cards(tab, "waiting").has("B-18")
}

fn faults_found(tab: BrowserTab) -> List<Text> {
  tab.click("Board")
  tab.texts(css(".summary button:nth-child(3) :is(b, small)"))
}

test "a Worn battery is no longer among the faults while it's retired, and is Worn once restored" {
  set_time_limit(120s)
  tab = open_at(6, hungry_board(minutes_of_b05: 320))
  expect faults_found(tab) == ["Faults found", "B-05 and S-2"]
  tab.click("Setup")
  tab.click("Retire B-05")
  expect faults_found(tab) == ["Faults found", "S-2"]

  tab.click("Setup")
  tab.click("Restore B-05")
  expect faults_found(tab) == ["Faults found", "B-05 and S-2"]
  expect cards(tab, "waiting") == ["B-05"] and verdict(tab, "B-05") == "+50% Worn"
}
