import test_tabs { css, open_tab, wait }
import ./page { cards, notes }

with test_tabs

test "each battery's card is in one column" {
  tab = open_tab("/")
  expect cards(tab, "charging") == ["B-03", "B-11", "B-16", "B-17"]
  expect cards(tab, "waiting") == ["B-06", "B-19"]
  expect cards(tab, "ready") == ["B-02", "B-07", "B-13", "B-15", "B-20"]
  expect cards(tab, "suspect") == ["B-18"]
  expect tab.texts(css(".count")) == ["4 of 4", "2", "5", "8", "1"]
}

test "dropping a card in another column asks for the handover before it moves" {
  tab = open_tab("/")
  tab.resize(1400, 1000)
  tab.drag(css("h3", text: "B-15"), css("h3", text: "B-18"))
  expect tab.texts(css("dialog [aria-pressed=true]")) == ["Suspect"]
  tab.press("escape")
  expect cards(tab, "suspect") == ["B-18"]

  wait(1s)
  tab.drag(css("h3", text: "B-15"), css("h3", text: "B-18"))
  tab.click("Record handover")
  expect cards(tab, "suspect") == ["B-15", "B-18"]
}

test "the cards say what will happen to each battery" {
  tab = open_tab("/")

  // B-11 had 28% at 08:10, and gains a percent every 1.8 minutes.
  expect tab.texts(css("article[aria-label='B-11'] .gauge")) == ["≈61%"]
  expect notes(tab, "B-11")[0] == "Full at 10:20"
  expect notes(tab, "B-19")[0] == "Gets a slot at 10:20"

  // B-04 truly drains 17% an hour in S-3, so it would reach the reserve at about 11:15.
  expect notes(tab, "B-04") == ["S-3 · Loading dock", "Swap for B-15 at 11:05"]
  expect notes(tab, "B-15") == ["Lasts only 7 h 50", "For S-3 at 11:05"]
  expect notes(tab, "B-02")[0] == "Lasts a shift: 11 h 20"
  expect tab.texts(css("article .badge")) == ["Worn", "Worn", "Unsure", "Worn"]
}

test "the chores are in order, and each opens its own handover" {
  tab = open_tab("/")
  expect tab.texts(css("aside time"))[..4] == ["Now", "Now", "10:20", "10:20"]
  expect tab.texts(css("aside li > span"))[..4] == [
    "Take B-03 off the charger",
    "Put B-06 on a charger",
    "Take B-11 off the charger",
    "Put B-19 on a charger",
  ]

  tab.click("Do: Swap B-04 for B-15 in S-3")
  tab.click("Record handover")
  expect notes(tab, "B-15")[0] == "S-3 · Loading dock"
  expect cards(tab, "waiting").has("B-04")
}
