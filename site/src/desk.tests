import test_tabs { BrowserTab, css, open_tab, wait }
import ./rules/fixtures { in_scanner }
import ./rules/starter
import ./rules/warehouse { Reading }
import ./views/page { alerts, cards, move, notes, own_warehouse, plant }

with test_tabs

test "a real shift goes by the real clock, and its reading has to be typed" {
  tab = own_warehouse(3, 1)
  expect cards(tab, "ready") == ["B-01", "B-02", "B-03"]
  tab.click("Do: Put B-01 in S-1")
  tab.click("Record handover")
  expect notes(tab, "B-01") == ["S-1 · Main floor", "Lasts until 14:00"]

  // With no runs to go by, it's taken to drain 8% an hour.
  wait(30m + 10s)
  expect tab.texts(css("article[aria-label='B-01'] .gauge")) == ["≈96%"]
  tab.click("Hand over B-01")
  expect tab.value("B-01's charge (%)") == "" and tab.is_disabled("Record handover")
  expect tab.value("Minutes that B-01 was used") == "30"
  tab.type("B-01's charge (%)", "90")
  tab.click("Record handover")

  // That was 20% an hour, at which the 80% above its reserve would last four hours at best.
  move(tab, "B-01", "Ready")
  expect notes(tab, "B-01")[0].starts_with("Lasts only 3 h")
  expect notes(tab, "B-02")[0] == "Runtime not known"
}

test "a battery that would fall short with no spare can only go out for as long as it lasts" {
  tab = own_warehouse(1, 1)
  tab.click("Hand over B-01")
  tab.type("B-01's charge (%)", "10")
  expect alerts(tab) == ["It's too low to go out, and no spare could take over."]

  // The 45% above the reserve lasts four hours, at the cautious first guess of just over 11%.
  tab.type("B-01's charge (%)", "55")
  expect tab.is_disabled("Record handover")
  tab.click("Lend it only until 10:00")
  tab.click("Record handover")
  expect notes(tab, "B-01")[1] == "Lasts until 10:00"
  expect tab.texts(css(".summary small"))[0] == "0 of 1 scanner covered, with no swaps"
}

test "shifts follow the device's time zone" {
  tab = own_warehouse(2, 1, zone: "Asia/Tokyo")

  // It's 18:00 there, which is in the second shift.
  tab.click("Hand over B-01")
  expect alerts(tab) == ["It should last until 22:00."]
}

test "the two warehouses are kept apart, and so are their Undo steps" {
  tab = own_warehouse(2, 1)
  move(tab, "B-02", "Suspect")
  tab.click("Practice")
  expect cards(tab, "suspect") == ["B-18"] and tab.is_disabled("Undo")
  tab.click("My warehouse")
  tab.reload()
  expect cards(tab, "suspect") == ["B-02"]

  other = open_tab("/")
  other.click("Practice")
  expect cards(tab, "suspect") == ["B-02"]
}

test "saved text that can't be read is reported" {
  tab = own_warehouse(2, 1)
  tab.store(:local, "warehouse", "nonsense")
  tab.reload()
  expect tab.has_text(css("[role=alert].danger"), "couldn't be read")
  expect tab.is_visible("Create the board")
}

test "a battery with charge to spare stays in its scanner for the next shift" {
  tab = own_warehouse(1, 1)
  tab.click("Setup")
  tab.type("Hours in a shift", "4")
  tab.click("Save")
  tab.click("Board")
  tab.click("Do: Put B-01 in S-1")
  tab.click("Record handover")

  tab.click("Do: Read B-01, and leave it in S-1")
  tab.type("B-01's charge (%)", "100")
  tab.click("Record handover")
  expect notes(tab, "B-01")[1] == "Lasts until 14:00"
}

test "setting aside the only spare comes with a warning, and then an alarm on the card" {
  tab = own_warehouse(2, 1)
  tab.click("Do: Put B-01 in S-1")
  tab.type("B-01's charge (%)", "55")
  tab.click("Record handover")
  expect notes(tab, "B-01")[1] == "Swap for B-02 at 10:00"

  tab.click("Hand over B-02")
  tab.click(css("dialog .segmented button", text: "Suspect"))
  expect alerts(tab) == ["This would leave S-1 to run low with no spare."]
  tab.click("Record handover")
  expect notes(tab, "B-01")[1] == "Runs low at 10:00, with no spare"
  expect tab.texts(css("aside li > span")) == ["Take B-01 back from S-1"]
}

test "the only spare can't be lent until the loan that needs it is cut short" {
  tab = own_warehouse(2, 2)
  tab.click("Do: Put B-01 in S-1")
  tab.type("B-01's charge (%)", "55")
  tab.click("Record handover")

  tab.click("Hand over B-02")
  tab.type("Scanner", "S-2")
  expect tab.is_visible("This would leave S-1 to run low with no spare.")
  expect tab.is_disabled("Record handover")
  tab.press_in("B-02's charge (%)", "enter")
  expect cards(tab, "in_use") == ["B-01"]

  tab.click("End S-1's loan at 10:00")
  expect alerts(tab) == ["It should last until 14:00."]
  tab.click("Record handover")
  expect notes(tab, "B-01") == ["S-1 · Main floor", "Lasts until 10:00"]
  expect notes(tab, "B-02") == ["S-2 · Main floor", "Lasts until 14:00"]
}

test "an area that's marked cold gets a swap before anything has been measured" {
  tab = own_warehouse(4, 1)
  expect tab.texts(css(".summary small"))[0] == "1 of 1 scanner covered, with no swaps"
  tab.click("Setup")
  tab.click("Main floor is cold")
  tab.click("Board")
  expect tab.texts(css(".summary small"))[0] == "1 of 1 scanner covered, with 1 swap"
}

test "a form that was filled in before another tab's change isn't recorded" {
  tab = own_warehouse(2, 1)
  tab.click("Do: Put B-01 in S-1")
  tab.type("B-01's charge (%)", "55")
  expect alerts(tab) == ["It won't last until 14:00, so the plan has a swap: B-02 at 10:00."]

  // This tab is asleep while another sets the spare aside.
  var changed = starter.numbered(2, 1, 2, 0)
  changed.move(1, :suspect, Reading { charge: 100, at: 0 })
  plant(tab, changed, is_heard: false)
  tab.click("Record handover")
  expect cards(tab, "in_use").is_empty() and cards(tab, "suspect") == ["B-02"]
  expect tab.is_visible("Another tab has changed the board, so that wasn't recorded. Try it again.")
}

test "Undo in a tab that has been asleep doesn't erase what another has recorded" {
  tab = own_warehouse(3, 1)
  move(tab, "B-01", "Suspect")

  var changed = starter.numbered(3, 1, 2, 0)
  changed.move(0, :suspect, Reading { charge: 100, at: 0 })
  changed.move(1, :charging, Reading { charge: 50, at: 0 })
  plant(tab, changed, is_heard: false)
  tab.click("Undo")
  expect cards(tab, "charging") == ["B-02"] and cards(tab, "suspect") == ["B-01"]
}

test "a tab that has been asleep doesn't retire a battery that another has lent" {
  tab = own_warehouse(3, 1)
  tab.click("Setup")

  var changed = starter.numbered(3, 1, 2, 0)
  changed.move(0, in_scanner(0), Reading { charge: 100, at: 0 })
  plant(tab, changed, is_heard: false)
  tab.click("Retire B-01")
  tab.click("Board")
  expect cards(tab, "in_use") == ["B-01"]
}

test "a tab that has been asleep doesn't create a board over the one that another has set up" {
  tab = open_tab("/")
  tab.click("My warehouse")
  plant(tab, starter.numbered(3, 1, 2, 0), is_heard: false)
  tab.click("Create the board")
  expect cards(tab, "ready") == ["B-01", "B-02", "B-03"]
}

// Each is a screen, and a control there that saves something.
const saving_controls: List<(Text, Text)> = [
  ("Board", "Undo"),
  ("Board", "Redo"),
  ("Board", "Start over"),
  ("Board", "Skip an hour"),
  ("Board", "Follow the plan to 14:00"),
  ("Diagnosis", "Add to the plan: S-8 or Chiller?"),
  ("Diagnosis", "Take off the plan: B-09 or S-6?"),
  ("History", "Delete the run of B-09 that ended 2027-01-10 22:00"),
  ("Setup", "Retire B-02"),
  ("Setup", "Dry goods is cold"),
]

test "whatever is pressed on a board that's out of date, nothing is saved and the page says why" {
  set_time_limit(120s)
  (screen, control) = saving_controls[each(0..saving_controls.size)]
  tab = open_tab("/")
  tab.click("Diagnosis")
  tab.click("Add to the plan: B-09 or S-6?")
  tab.click("Skip an hour")
  tab.click("Undo")
  tab.click(screen)

  theirs = (tab.stored(:local, "practice") else panic("it was saved")).replace("B-01", "Old red")
  tab.store(:local, "practice", theirs, is_heard: false)
  tab.click(control)
  expect tab.stored(:local, "practice") == theirs
  expect tab.is_visible("Another tab has changed the board, so that wasn't recorded. Try it again.")
}

test "moves that a full browser couldn't save stay on the board, and are saved with the next" {
  tab = own_warehouse(3, 1)
  tab.set_storage_full(true)
  move(tab, "B-01", "Suspect")
  move(tab, "B-02", "Suspect")
  expect tab.is_visible("Your changes couldn't be saved on this device.")

  tab.set_storage_full(false)
  move(tab, "B-03", "Suspect")
  tab.reload()
  expect cards(tab, "suspect") == ["B-01", "B-02", "B-03"]
}

test "a battery that was left in its scanner overnight isn't taken to have worked through it" {
  set_time_limit(120s)
  tab = own_warehouse(3, 1)
  wait(8h)
  tab.click("Do: Put B-01 in S-1")
  tab.click("Record handover")

  // It's 05:45, as the batteries go out for the morning.
  wait(15h + 45m + 10s)
  tab.click("Hand over B-01")
  expect tab.value("Hours that B-01 was used") == "8"
  expect tab.value("Minutes that B-01 was used") == "0"
}

// Opens a warehouse in New York at 22:00 on the Saturday before its clocks go forward or back,
// which they do at 02:00. The tests start on 1 March 2027.
fn before_the_clocks_change(is_spring: Bool) -> BrowserTab {
  // A page's clock only keeps in step with a wait once a tab has been opened.
  open_tab("/").close()
  wait(if is_spring { 12 * 24h + 18h } else { 250 * 24h + 17h })
  own_warehouse(3, 1, zone: "America/New_York")
}

test "a loan ends at the time that was typed, though the clocks go back before then" {
  tab = before_the_clocks_change(false)
  tab.click("Hand over B-01")
  tab.type("Needed until", "04:00")
  expect alerts(tab) == ["It should last until Sun 04:00."]
}

test "across either change of the clocks, the field and the plan both have the time that's typed" {
  set_time_limit(120s)
  tab = before_the_clocks_change(each(true, false))
  tab.click("Hand over B-01")
  for typed in ["23:00", "00:00", "01:00", "01:59", "03:00", "03:01", "04:30", "12:00"] {
    tab.type("Needed until", typed)
    day = if typed == "23:00" { "" } else { "Sun " }
    expect alerts(tab)[0].contains("last until {day}{typed}")
    expect tab.value("Needed until") == typed
  }
}

test "a battery that runs flat in under five minutes comes with advice to set it aside" {
  tab = own_warehouse(2, 1)
  tab.click("Do: Put B-01 in S-1")
  tab.click("Record handover")
  wait(25m + 10s)
  tab.click("Hand over B-01")
  went_out = "It went into S-1 at 06:00 with 100%."
  tab.type("B-01's charge (%)", "96")
  expect tab.texts(css(".run-note")) == ["{went_out} That's too little use to learn from."]
  tab.type("B-01's charge (%)", "0")
  tab.type("Minutes that B-01 was used", "4")
  expect tab.texts(css(".run-note")) == [
    "{went_out} That's too short a run to learn from, so the plan won't allow for it. If it really drained that fast, move it to Suspect.",
  ]
}
