import test_tabs { BrowserTab, css, open_tab }
import ../rules/fixtures { add_rounds, in_scanner, steady_board }
import ../rules/starter
import ../rules/warehouse { Reading }
import ./page { move, notes, open_at, plant, verdict }

with test_tabs

// The name, the figure and the verdict of each part in a list that's worth a mention.
fn concerns(tab: BrowserTab, list: Str) -> List<Text> {
  tab.texts(css("section[aria-label='{list}'] li:not(.entry-sound) > :not(.track)"))
}

test "the faults are ranked, and neither of a pair is given a figure" {
  tab = open_tab("/")
  tab.click("Diagnosis")

  // The planted faults are +90%, +60% and +35% in batteries, +40% in S-3 and +50% in the freezer.
  // A week of noisy runs gets each to within five points.
  expect concerns(tab, "Batteries").join(" ")
    == "B-18 +90% Worn B-04 +60% Worn B-15 +40% Worn B-09 ? Unsure"
  expect concerns(tab, "Scanners").join(" ") == "S-3 +38% Hungry S-6 ? Unsure S-8 ? Unsure"
  expect concerns(tab, "Work areas").join(" ") == "Freezer +48% Draining Chiller ? Unsure"
}

test "a suggested swap goes into the next shift's plan, and can be taken off it" {
  tab = open_tab("/")
  tab.click("Diagnosis")
  expect tab.texts(css(".question h3")) == ["B-09 or S-6?", "S-8 or Chiller?"]

  // The planted fault is +55%, in the battery.
  expect tab.has_text(
    css(".question[aria-label^='B-09']"),
    "B-09 and S-6 drain about 56% more than usual.",
  )
  expect tab.texts(css(".question li > .muted"))[0]
    == "Expect about 11.9% an hour if B-09 is at fault, and 7.7% an hour if not."
  expect tab.texts(css(".question b")) == [
    "B-09 in S-1, in Dry goods",
    "B-02 in S-6, in Mezzanine",
    "B-07 in S-8, in Dry goods",
    "B-13 in S-2, in Chiller",
  ]

  tab.click("Add to the plan: S-8 or Chiller?")
  expect tab.texts(css(".question .status")) == ["Goes out at 14:00", "Goes out at 14:00"]
  tab.click("Plan")
  titles = tab.texts(css("section[aria-label='Next shift'] .title small"))
  expect titles[1] == "Chiller" and titles[7] == "Dry goods"

  tab.click("Diagnosis")
  tab.click("Take off the plan: S-8 or Chiller?")
  expect tab.count(css(".question .status")) == 0
}

test "either half of a pair is expected to show the pair's drain if it's at fault" {
  var site = starter.numbered(4, 3, 2, 0)
  site.rename(:area(0), "Dry")
  site.add_area("Dock")
  for battery, (scanner, area, charge) in [(0, 0, 60), (0, 1, 25), (1, 1, 25)] {
    site.move(battery, in_scanner(scanner, area: area), Reading { charge: 100, at: 0 })
    site.move(battery, :ready, Reading { charge, at: 300, minutes_used: 300 })
  }

  tab = open_tab("/")
  plant(tab, site)
  tab.click("My warehouse")
  tab.click("Diagnosis")

  // The pair drained 15% an hour, and the usual is about 8%. The two trials have different
  // partners. S-1's latest run was fast, so it's picked after S-3.
  expect tab.texts(css(".question li > b"))[..2] == ["B-02 in S-3, in Dry", "B-03 in S-1, in Dry"]
  expect tab.texts(css(".question li > .muted"))[1..] == [
    "Expect about 13.9% an hour if B-03 is at fault, and 8.4% an hour if not.",
    "Expect about 13.8% an hour if S-2 is at fault, and 8.3% an hour if not.",
  ]
}

test "a fault's bar is as long as its extra drain" {
  tab = open_tab("/")
  tab.click("Diagnosis")
  track = "section[aria-label='Scanners'] li:first-child .track"
  share = tab.bounding_box(css("{track} span")).width / tab.bounding_box(css(track)).width
  expect (share - 0.38).abs() < 0.01
}

test "a chore for a trial says where to send the scanner" {
  tab = open_tab("/")
  tab.click("Diagnosis")
  tab.click("Add to the plan: S-8 or Chiller?")
  for _ in 0..5 { tab.click("Skip an hour") }
  tab.click("Board")
  tab.click("Do: Swap B-14 for B-07 in S-8, and send it to Dry goods")
  tab.click("Record handover")
  expect notes(tab, "B-07")[0] == "S-8 · Dry goods"
}

test "a swap whose partner is retired gives way to one that can be done" {
  tab = open_tab("/")
  tab.click("Diagnosis")
  tab.click("Add to the plan: B-09 or S-6?")
  tab.click("Setup")
  tab.click("Retire B-02")
  tab.click("Diagnosis")
  expect tab.texts(css(".question b"))[..2]
    == ["B-09 in S-1, in Dry goods", "B-07 in S-6, in Mezzanine"]
  tab.click("Add to the plan: B-09 or S-6?")
  expect tab.texts(css(".question .status"))[1] == "Goes out at 14:00"
}

test "a swap that needs a battery in Suspect says so" {
  tab = open_tab("/")
  move(tab, "B-09", "Suspect")
  tab.click("Diagnosis")
  tab.click("Add to the plan: B-09 or S-6?")
  expect tab.texts(css(".question .status"))[0] == "Waiting until B-09 is moved out of Suspect"
}

test "a room that isn't marked Cold is Draining after two rounds, and stays so once it's idle" {
  set_time_limit(120s)
  var site = steady_board()
  site.add_area("Freezer")
  add_rounds(edit site, 2, [10, 10, 10], area: 1)
  add_rounds(edit site, each(0, 30), [40, 40, 40])
  tab = open_at(6, site)
  expect verdict(tab, "Freezer") == "+49% Draining"

  // The others are six batteries, three scanners and the Main floor.
  expect tab.texts(css("li .badge")).sorted()
    == ["Draining"] + List<Text>.filled(10, "No fault found")
}
