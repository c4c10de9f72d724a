// Recording a repair. Most of these start at 06:00 on the hungry board, where S-2 adds 50%.
import json
import test_tabs { BrowserTab, css, open_tab, wait }
import ../rules/fixtures { add_rounds, add_run, hungry_board, steady_board }
import ./page {
  cards, lend, open_at, open_backup, plant, record_run, saved, saved_site, take_back, verdict,
}

with test_tabs

fn open_page(tab: BrowserTab, name: Str) {
  tab.click("Diagnosis")
  tab.click(css("li [aria-label='About {name}']"))
}

fn repair(tab: BrowserTab, scanner: Str) {
  open_page(tab, scanner)
  tab.click("Record a repair")
  tab.click("Close")
}

fn battery_verdicts(tab: BrowserTab) -> List<Text> {
  tab.click("Diagnosis")
  tab.texts(css("[aria-label=Batteries] .badge"))
}

fn heat_map_row(tab: BrowserTab, scanner: Str) -> List<Text> {
  tab.click("Diagnosis")
  tab.texts(css("td[data-tip*=' in {scanner}:']"))
}

// What its page says of its repair, and then the partners in each run that it lists.
fn on_its_page(tab: BrowserTab, name: Str) -> List<Text> {
  open_page(tab, name)
  found = tab.texts(css("dialog :is(.repaired, li > span:first-child)"))
  tab.click("Close")
  found
}

fn repaired_on(date: Str) -> Text { "Repaired on {date}. It's judged only by its runs since." }

fn history(tab: BrowserTab) -> Text {
  tab.click("History")
  tab.click("Download CSV")
  tab.downloads().last()?.text() else ""
}

test "a repaired scanner is Untested and needs no swap, and History is as it was" {
  set_time_limit(120s)
  tab = open_at(6, hungry_board())
  expect tab.texts(css(".summary small"))[0] == "3 of 3 scanners covered, with 1 swap"
  expect verdict(tab, "S-2") == "+50% Hungry" and heat_map_row(tab, "S-2") == List.filled(6, "11")
  expect on_its_page(tab, "S-2")[0] == "B-06 · Main floor"
  runs = history(tab)

  open_page(tab, "S-2")
  tab.click("Record a repair")
  expect tab.texts(css("dialog :is(h2, p, li)"))
    == ["S-2 Untested", "It has no runs to learn from since its repair.", repaired_on("2027-03-01")]
  tab.click("Close")
  expect heat_map_row(tab, "S-2").is_empty() and heat_map_row(tab, "S-1").size == 6
  expect battery_verdicts(tab) == List.filled(6, "No fault found")
  expect history(tab) == runs
  expect runs.lines().size == 1 + 72 and runs.lines().count(it => it.contains("S-2")) == 24

  tab.click("Board")
  expect tab.texts(css(".summary small"))[0] == "3 of 3 scanners covered, with no swaps"
  expect tab.is_visible("None so far") and cards(tab, "ready").size == 6
}

test "a Worn battery stays Worn, and its page says which runs were before the repair" {
  tab = open_at(6, hungry_board(minutes_of_b05: 320))
  before = verdict(tab, "B-05")
  repair(tab, "S-2")
  expect before.ends_with("Worn") and verdict(tab, "B-05") == before
  expect on_its_page(tab, "B-05")[..3]
    == ["S-1 · Main floor", "S-3 · Main floor", "S-2 (before repair) · Main floor"]
}

test "its page and its row have just the runs since, even once the oldest run is deleted" {
  set_time_limit(120s)
  tab = open_at(6, hungry_board())
  repair(tab, "S-2")
  tab.click("Board")
  for battery in ["B-01", "B-02"] { record_run(tab, battery, "S-2", 40, 480) }
  since = [repaired_on("2027-03-01"), "B-02 · Main floor", "B-01 · Main floor"]
  expect verdict(tab, "S-2") == "0% No fault found" and on_its_page(tab, "S-2") == since
  expect heat_map_row(tab, "S-2") == ["8", "8"]

  tab.click("History")
  tab.click("Returned")
  tab.click(css("tbody tr:first-child button"))
  expect saved_site(tab).runs.size == 73 and saved_site(tab).runs[0].ended == 1
  expect on_its_page(tab, "S-2") == since
}

test "a repair that didn't work ends in Hungry, and a second one has the new date" {
  set_time_limit(120s)
  tab = open_at(23, hungry_board())
  repair(tab, "S-2")
  tab.click("Board")
  for battery in ["B-01", "B-02", "B-03"] { record_run(tab, battery, "S-2", 10, 480) }

  // After just three runs, the figure still leans a little toward a usual fault's.
  expect verdict(tab, "S-2") == "+49% Hungry"
  expect battery_verdicts(tab) == List.filled(6, "No fault found")

  wait(61m)
  expect on_its_page(tab, "S-2")[0] == repaired_on("2027-03-01")
  repair(tab, "S-2")
  expect verdict(tab, "S-2") == "? Untested"
  expect on_its_page(tab, "S-2") == [repaired_on("2027-03-02")]
}

test "it's refused until the battery is back, and then that minute's run is from before it" {
  set_time_limit(120s)
  tab = open_at(6, hungry_board())
  lend(tab, "B-01", "S-2")
  before = saved(tab)
  repair(tab, "S-2")
  expect tab.is_visible("There's a battery in this scanner. Take that back first.")
  expect saved(tab) == before and verdict(tab, "S-2") == "+50% Hungry"

  wait(8h)
  tab.click("Board")
  take_back(tab, "B-01", 10, 480)
  repair(tab, "S-2")
  site = saved_site(tab)
  expect site.scanners[1].repairs == [site.runs[72].ended]
  expect verdict(tab, "S-2") == "? Untested" and history(tab).lines().size == 1 + 73
}

test "a sound scanner or a spare can be repaired, and a battery or an area can't" {
  var site = hungry_board()
  site.set_duty(0, each(:working, :spare))
  tab = open_at(6, site)
  repair(tab, "S-1")
  expect verdict(tab, "S-1") == "? Untested" and verdict(tab, "S-2") == "+50% Hungry"
  expect saved_site(tab).scanners[0].duty == site.scanners[0].duty

  for name in ["B-01", "Main floor"] {
    open_page(tab, name)
    expect not tab.is_visible("Record a repair")
    tab.click("Close")
  }
}

test "a repair is one step to Undo, and is kept over a reload and in a backup" {
  set_time_limit(120s)
  tab = open_at(6, hungry_board())
  repair(tab, "S-2")
  tab.click("Undo")
  expect verdict(tab, "S-2") == "+50% Hungry" and tab.is_disabled("Undo")
  tab.click("Redo")
  expect verdict(tab, "S-2") == "? Untested"
  tab.reload()
  expect verdict(tab, "S-2") == "? Untested"

  tab.click("Setup")
  tab.click("Download a backup")
  backup = tab.downloads()[0].text()

  older = json.encode(hungry_board()).replace(`,"repairs":[]`, "")
  expect not older.contains("repair")
  open_backup(tab, "older.json", older)
  tab.click("Replace it")
  expect verdict(tab, "S-2") == "+50% Hungry"

  tab.click("Setup")
  open_backup(tab, "newer.json", backup)
  tab.click("Replace it")
  expect verdict(tab, "S-2") == "? Untested"
  expect on_its_page(tab, "S-2") == [repaired_on("2027-03-01")]
}

test "a tab that has been asleep doesn't record a repair over another's run" {
  tab = open_at(6, hungry_board())
  open_page(tab, "S-2")
  var changed = hungry_board()
  add_run(edit changed, 0, 1, 10, 480)
  plant(tab, changed, is_heard: false)
  tab.click("Record a repair")
  expect tab.is_visible("Another tab has changed the board, so that wasn't recorded. Try it again.")
  expect saved_site(tab) == changed
}

// Opens Practice, takes a scanner's battery back to wait for a charger, and repairs the scanner.
fn practice_repair(battery: Str, scanner: Str) -> BrowserTab {
  tab = open_tab("/")
  page.move(tab, battery, "Waiting")
  repair(tab, scanner)
  tab
}

test "in Practice the hidden fault stays, and is found again" {
  set_time_limit(120s)
  tab = practice_repair("B-04", "S-3")
  expect verdict(tab, "S-3") == "? Untested"
  expect on_its_page(tab, "S-3") == [repaired_on("2027-01-11")]
  for _ in 0..4 { tab.click(css(".practice button:last-child")) }
  expect verdict(tab, "S-3").ends_with("Hungry")
}

test "repairing half of a pair doesn't single out the other half" {
  set_time_limit(120s)
  tab = practice_repair("B-09", "S-6")
  expect verdict(tab, "B-09") == "? Unsure" and verdict(tab, "S-6") == "? Unsure"
  expect tab.texts(css(".question h3")) == ["B-09 or S-6?", "S-8 or Chiller?"]
  open_page(tab, "S-6")
  expect tab.texts(css("dialog :is(p, li)"))
    == ["It has never been apart from B-09, so they share one verdict.", "Repaired on 2027-01-11."]
}

test "weeks after a repair, an idle spare's card still says that it lasts a shift" {
  var site = hungry_board()
  site.add_battery("B-07", 100, 0)
  for turn in 0..6 { add_run(edit site, 6, 2 * (turn % 2), 40, 480) }
  add_run(edit site, 6, 1, 10, 480)
  site.record_repair(1, 0)
  add_rounds(edit site, 12, [40, 40, 40])

  tab = open_at(6, site)
  expect page.notes(tab, "B-07")[0].starts_with("Lasts a shift: 11 h")
  expect tab.texts(css(".fast-run")).is_empty()
}

test "a repaired pair that sits idle for 30 rounds is still one question, with the same swaps" {
  set_time_limit(120s)
  var site = steady_board()
  site.add_battery("B-07", 100, 0)
  site.add_scanner("S-4", 0)
  for _ in 0..4 { add_run(edit site, 6, 3, 10, 480) }
  site.record_repair(3, page.start)
  add_rounds(edit site, 30, [40, 40, 40])

  tab = open_at(6, site)
  expect verdict(tab, "B-07") == "? Unsure" and verdict(tab, "S-4") == "? Unsure"
  expect tab.texts(css(".question h3")) == ["B-07 or S-4?"]
  expect tab.texts(css(".question b"))
    == ["B-07 in S-1, in Main floor", "B-01 in S-4, in Main floor"]
  open_page(tab, "S-4")
  expect tab.texts(css("dialog :is(p, li)"))
    == ["It has never been apart from B-07, so they share one verdict.", "Repaired on 2027-03-01."]
}

test "a scanner that's renamed after its repair has the new name on its earlier runs too" {
  set_time_limit(120s)
  tab = open_at(6, hungry_board())
  repair(tab, "S-2")
  tab.click("Setup")
  tab.type("Name of S-2", "Red")
  tab.press("enter")
  expect verdict(tab, "Red") == "? Untested"
  runs = on_its_page(tab, "B-01")
  expect runs.size == 12 and runs.count(it => it == "Red (before repair) · Main floor") == 4
}
