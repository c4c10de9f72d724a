// Helpers for the page tests.
import json
import test_tabs { BrowserTab, css, open_blank_tab }
import ../rules/units { day, hour }
import ../rules/warehouse { Warehouse }

// The names on the cards in a column, which is named as in `Column`.
pub fn cards(tab: BrowserTab, column: Str) -> List<Text> { tab.texts(css(".stack-{column} h3")) }

// The lines under a card's name.
pub fn notes(tab: BrowserTab, battery: Str) -> List<Text> {
  tab.texts(css("article[aria-label='{battery}'] p"))
}

pub fn alerts(tab: BrowserTab) -> List<Text> { tab.texts(css("dialog .alert")) }

// A part's entry on the Diagnosis screen, such as "+50% Hungry".
pub fn verdict(tab: BrowserTab, name: Str) -> Text {
  tab.click("Diagnosis")
  tab.texts(css("li:has([aria-label='About {name}']) :is(.figure, .badge)")).join(" ")
}

// Opens the handover form for a move to this column, and doesn't record it.
pub fn open_form(tab: BrowserTab, battery: Str, column: Str) {
  tab.click("Hand over {battery}")
  tab.click(css("dialog .segmented button", text: column))
}

pub fn move(tab: BrowserTab, battery: Str, column: Str) {
  open_form(tab, battery, column)
  tab.click("Record handover")
}

// Fills in the form for a loan, and doesn't record it. With no `until`, it keeps the form's own.
pub fn offer(tab: BrowserTab, battery: Str, scanner: Str, charge: Int = 100, until: Str? = none) {
  open_form(tab, battery, "In use")
  tab.type("Scanner", scanner)
  tab.type("{battery}'s charge (%)", "{charge}")
  if until is some(time) { tab.type("Needed until", time) }
}

pub fn lend(tab: BrowserTab, battery: Str, scanner: Str, charge: Int = 100, until: Str? = none) {
  offer(tab, battery, scanner, charge: charge, until: until)
  tab.click("Record handover")
}

// Types the reading of a battery that's coming out of a scanner.
pub fn type_reading(tab: BrowserTab, battery: Str, charge: Int, minutes: Int) {
  tab.type("{battery}'s charge (%)", "{charge}")
  tab.type("Hours that {battery} was used", "{minutes / hour}")
  tab.type("Minutes that {battery} was used", "{minutes % hour}")
}

pub fn take_back(tab: BrowserTab, battery: Str, charge: Int, minutes: Int, to: Str = "Waiting") {
  open_form(tab, battery, to)
  type_reading(tab, battery, charge, minutes)
  tab.click("Record handover")
}

// Lends a full battery, and takes it straight back with this reading.
pub fn record_run(
  tab: BrowserTab,
  battery: Str,
  scanner: Str,
  back: Int,
  minutes: Int,
  until: Str? = none,
  to: Str = "Waiting",
) {
  lend(tab, battery, scanner, until: until)
  take_back(tab, battery, back, minutes, to: to)
}

// Chooses a file with this text, on a screen that has "Open a backup".
pub fn open_backup(tab: BrowserTab, name: Str, text: Str) {
  tab.add_file(name, "application/json", text.bytes)
  tab.type(css("input[type=file]"), name)
}

// Opens a new warehouse at 09:00 UTC. That's 06:00 in the usual zone here, as the first shift
// starts.
pub fn own_warehouse(
  batteries: Int,
  scanners: Int,
  slots: Int = 2,
  zone: Str = "America/Sao_Paulo",
) -> BrowserTab {
  tab = open_blank_tab()
  tab.set_time_zone(zone)
  tab.visit("/")
  tab.click("My warehouse")
  tab.type("Batteries", "{batteries}")
  tab.type("Scanners", "{scanners}")
  tab.type("Charger slots", "{slots}")
  tab.click("Create the board")
  tab
}

// Saves this as "My warehouse", as another tab would. A tab that's asleep doesn't hear of it.
pub fn plant(tab: BrowserTab, site: Warehouse, is_heard: Bool = true) {
  tab.store(:local, "warehouse", `{"site":` + json.encode(site) + "}", is_heard: is_heard)
}

// How far across a box the middle of something is, from 0 to 1.
pub fn across(tab: BrowserTab, thing: Str, box: Str) -> F64 {
  (inner, outer) = (tab.bounding_box(css(thing)), tab.bounding_box(css(box)))
  (inner.x + inner.width / 2.0 - outer.x) / outer.width
}

// The minute in which every test starts, which is 09:00 UTC.
pub const start = 20_878 * day + 9 * hour

// Opens this as "My warehouse", in a zone where the tests start at that hour.
pub fn open_at(hour_of_day: Int, site: Warehouse) -> BrowserTab {
  tab = open_blank_tab()
  ahead = hour_of_day - 9
  tab.set_time_zone(if ahead > 0 { "Etc/GMT-{ahead}" } else { "Etc/GMT+{-ahead}" })
  tab.visit("/")
  plant(tab, site)
  tab.click("My warehouse")
  tab
}

// Opens the shift change's sheet, types these charges for B-01 onward, and goes on to Going out.
pub fn read_in(tab: BrowserTab, charges: [Int]) {
  tab.click("Shift change")
  for at, charge in charges { tab.type("B-0{at + 1}'s charge (%)", "{charge}") }
  tab.click("Next")
}

// The battery that each of the sheet's scanners is to get.
pub fn sent(tab: BrowserTab) -> List<Text> {
  tab.texts(css("select[aria-label^='Battery for'] option:checked"))
}

// The sheet's other batteries, such as "B-01 Charging".
pub fn placed(tab: BrowserTab) -> List<Text> {
  names = tab.texts(css("tr:has(select[aria-label^='Place for']) strong"))
  places = tab.texts(css("select[aria-label^='Place for'] option:checked"))
  List.filled_by(names.size, at => "{names[at]} {places[at]}")
}

// The names of the rows that the sheet marks as refused.
pub fn marked(tab: BrowserTab) -> List<Text> { tab.texts(css("tr:has(.at-fault) strong")) }

pub fn saved(tab: BrowserTab) -> Text { tab.stored(:local, "warehouse") else "" }

data Saved is json.Json { site: Warehouse }

pub fn saved_site(tab: BrowserTab) -> Warehouse {
  (json.try_decode<Saved>(saved(tab)) else panic("it can be read")).site
}
