import test_tabs { css, open_tab, role, wait }
import ./page { move }
import ./screens
import ../rules/starter
import ../rules/warehouse

with test_tabs

const this_shift = "section[aria-label='This shift']"
const next_shift = "section[aria-label='Next shift']"

test "each scanner's row says which battery it has, and any swap" {
  tab = open_tab("/")
  tab.click("Plan")
  expect tab.texts(css("{this_shift} header p")) == ["8 of 8 scanners covered, with 2 swaps"]
  expect tab.texts(css("{this_shift} .outcome")) == [
    "B-01 lasts until 14:00",
    "B-05 lasts until 14:00",
    "B-04, then swap to B-15 at 11:05",
    "B-08 lasts until 14:00",
    "B-10 lasts until 14:00",
    "B-09 lasts until 14:00",
    "B-12, then swap to B-20 at 13:40",
    "B-14 lasts until 14:00",
  ]
  expect tab.texts(css("{next_shift} h2")) == ["Next shift 14:00 to 22:00"]
  expect Set.of(tab.texts(css("{next_shift} .bar-first"))).size == 8
}

test "a bar covers its battery's time, and is shaded by its charge" {
  tab = open_tab("/")
  tab.resize(1400, 1000)
  tab.click("Plan")

  // B-15 runs from 11:05 to 14:00, which is 305 to 480 minutes into the shift, at 14.4% an hour.
  bar = css("{this_shift} .bar[data-tip^='B-15']")
  expect tab.attribute(bar, "data-tip") == "B-15, 11:05 to 14:00, from 100% to about 58%"
  expect tab.attribute(css("{this_shift} .bar[data-tip^='B-15'] polygon"), "points")
    == "0,100 0,0 100,42 100,100"
  track = tab.bounding_box(css("{this_shift} .track:has([data-tip^='B-15'])"))
  expect (tab.bounding_box(bar).width - track.width * 175.0 / 480.0).abs() < 2.0
  expect (tab.bounding_box(bar).x - track.x - track.width * 305.0 / 480.0).abs() < 2.0
}

test "the chargers have a row for each slot, starting with the batteries that are in them" {
  tab = open_tab("/")
  tab.click("Plan")
  rows = tab.texts(css("section[aria-label='Chargers'] .outcome"))
  expect rows.map(row => row.first_bytes(10))
    == ["B-03, B-06", "B-11, B-19", "B-16, B-20", "B-17, B-04"]

  // B-19 gets the slot that B-11 leaves, and its missing 84% takes 152 minutes.
  bar = css(".bar-charging[data-tip^='B-19, 10:20']")
  expect tab.attribute(bar, "data-tip") == "B-19, 10:20 to 12:52, from 16% to about 100%"
}

test "with no spares, the plan shows its gaps and assigns nothing that falls short" {
  set_time_limit(120s)
  tab = open_tab("/")
  for number in [2, 3, 6, 7, 11, 13, 15, 16, 17, 19, 20] {
    move(tab, "B-{number.zero_pad(2)}", "Suspect")
  }

  tab.click("Plan")
  expect tab.texts(css("{this_shift} header p")) == ["6 of 8 scanners covered, with no swaps"]
  expect tab.texts(css("{this_shift} .outcome"))[2] == "B-04, with no spare from 11:05"
  expect tab.count(css("{this_shift} .bar-gap")) == 2

  for outcome in tab.texts(css("{next_shift} .outcome")) {
    is_covered = outcome.ends_with("lasts until 22:00") or outcome.contains("then swap to")
    expect is_covered or outcome == "Unassigned: the batteries left can't cover it"
  }

  // The eight batteries all start the shift part used, so it takes two to cover a scanner.
  expect tab.count(css("{next_shift} .bar-gap")) == 4
}

test "a bar that starts before its chart gives the charge that it really started with" {
  tab = open_tab("/")
  tab.click("Plan")
  bar = css(".bar-charging[data-tip^='B-03, 07:05']")
  expect tab.attribute(bar, "data-tip") == "B-03, 07:05 to 09:04, from 34% to about 100%"
}

test "the keyboard can find out when a charger's turn is" {
  tab = open_tab("/")
  tab.click("Plan")
  tab.focus(css(".bar-charging[data-tip^='B-03, 07:05']"))
  tab.press("tab")
  wait(1s)
  expect tab.texts(role(:tooltip)) == ["B-06, 09:10 to 10:57, from 41% to about 100%"]
}

// The heat map's squares are let off, since a part's own page lists the runs behind them.
test "on every screen, the keyboard can reach whatever has a tip" {
  tab = open_tab("/")
  for screen in screens.Screen.all {
    tab.click(screen.label)
    expect tab.count(css("[data-tip]")) > 0
    expect tab.count(css("[data-tip]:not(button, td, [tabindex='0'])")) == 0
  }
}

fn numbers_in(text: Str) -> List<Int> {
  words = text.replace(":", " ").replace(",", " ").replace("%", " ").words().list()
  words.filter_map(word => word.to_int())
}

test "wherever a chart cuts a charger's turn, its tip gains as much as its time allows" {
  tab = open_tab("/")
  for _ in 0..each(0, 4) { tab.click("Skip an hour") }
  tab.click("Plan")
  for slot in 1..=4 {
    row = "section[aria-label='Chargers'] .line:nth-child({slot + 1})"
    for turn in 1..=tab.count(css("{row} .bar")) {
      tip = tab.attribute(css("{row} .bar:nth-child({turn} of .bar)"), "data-tip") else ""
      [h1, m1, h2, m2, first, last] = numbers_in(tip) else panic("it has two times and two charges")
      minutes = (60 * (h2 - h1) + m2 - m1).floor_mod(24 * 60)
      expect last == min(100, first + minutes * 100 / 180)
      expect (last - first + 2) * 180 > minutes * 100
    }
  }
}

test "batteries in Ready are topped up at night for a shift that they can't last" {
  set_time_limit(120s)
  var site = starter.numbered(6, 4, 4, 0)
  for id in 0..6 {
    site.move(id, :ready, warehouse.Reading { charge: 95, at: 0 })
  }

  tab = page.open_at(1, site)
  for number in 1..=4 {
    expect tab.texts(css(".summary small"))[0] == "4 of 4 scanners covered, with no swaps"
    expect tab.count(css("aside li.due")) == 5 - number
    tab.click("Do: Put B-0{number} on a charger")
    tab.click("Record handover")
  }

  expect tab.texts(css(".summary small"))[0] == "4 of 4 scanners covered, with no swaps"
  expect tab.count(css("aside li.due")) == 0 and page.cards(tab, "ready") == ["B-05", "B-06"]
}

test "with too few slots to top them all up, the ones that there are still close a gap" {
  set_time_limit(120s)
  slots = each(2, 0)
  var site = starter.numbered(6, 4, slots, 0)
  for id in 0..6 {
    site.move(id, :ready, warehouse.Reading { charge: 95, at: 0 })
  }

  tab = page.open_at(1, site)
  (times, chores) = (tab.texts(css("aside time")), tab.texts(css("aside li > span")))
  coverage = tab.texts(css(".summary small"))[0]
  if slots == 2 {
    expect times[..3] == ["Now", "Now", "06:00"]
    expect chores[..2] == ["Put B-01 on a charger", "Put B-02 on a charger"]
    expect coverage == "4 of 4 scanners covered, with 2 swaps"
  } else {
    expect times[0] == "06:00" and coverage == "3 of 4 scanners covered, with 3 swaps"
  }
}
