import json
import test_tabs { css, open_tab }
import ../practice/sample
import ../rules/fixtures { in_scanner }
import ../rules/warehouse { Reading }
import ./page { cards, notes }

with test_tabs

test "trying the suggested swaps settles both questions" {
  tab = open_tab("/")
  expect tab.texts(css(".summary small")) == [
    "8 of 8 scanners covered, with 2 swaps",
    "8 of 8 scanners covered, with 2 swaps",
    "B-04, B-15, B-18, S-3, and Freezer",
    "A swap would settle it",
    "A swap would settle it",
  ]

  tab.click(css(".summary b", text: "B-09 or S-6?"))
  tab.click("Add to the plan: B-09 or S-6?")
  tab.click("Add to the plan: S-8 or Chiller?")

  // Eight loans end at 14:00, after two swaps.
  tab.click("Follow the plan to 14:00")
  expect tab.is_visible("10 batteries came back, and no scanner died.")

  // B-09 has only just come back, but S-6's run without it will be enough.
  expect tab.texts(css(".question .status"))
    == ["Goes out at Tue 06:00", "Under way", "Under way", "Under way"]

  tab.click("Follow the plan to Tue 06:00")
  expect tab.is_visible("Now settled: B-09 is worn and S-8 is hungry.")
  expect tab.count(css(".question")) == 0
}

test "chores fall due if time passes without them" {
  tab = open_tab("/")
  for _ in 0..3 { tab.click("Skip an hour") }
  expect tab.texts(css(".practice time")) == ["Mon 12:10"]

  // By now, the 41% in B-06 is enough for what's left of the shift.
  expect notes(tab, "B-04")[1] == "Swap for B-06 now"
  expect tab.texts(css("aside li > span"))[0] == "Swap B-04 for B-06 in S-3"

  tab.click("Hand over B-04")
  expect tab.value("B-04's charge (%)") == "0"
  expect tab.has_text(css(".run-note"), "If it died early, enter how long it really ran.")
}

test "starting over can be undone" {
  tab = open_tab("/")
  at_first = cards(tab, "in_use")
  tab.click("Follow the plan to 14:00")
  later = cards(tab, "in_use")
  tab.click("Start over")
  expect cards(tab, "in_use") == at_first and at_first != later
  tab.click("Undo")
  expect cards(tab, "in_use") == later and tab.texts(css(".practice time")) == ["Mon 14:00"]
}

test "the batteries that come back are counted, though the history is full or fills up" {
  var site = sample.warehouse()
  site.add_scanner("S-9", 0)
  room = each(0, 4)
  while site.runs.size < warehouse.max_runs - room {
    site.move(1, in_scanner(8), Reading { charge: 100, at: 0 })
    site.move(1, :ready, Reading { charge: 100, at: 0 })
  }

  site.set_duty(8, :retired)
  tab = open_tab("/")
  saved = `{"site":` + json.encode(site) + `,"practice_time":` + "{sample.opening_time}" + "}"
  tab.store(:local, "practice", saved)
  tab.click("Follow the plan to 14:00")
  expect tab.is_visible("10 batteries came back, and no scanner died.")
}
