import json
import random
import test_tabs { css, open_tab, wait }
import ./rules/fixtures
import ./rules/parts { Loan }
import ./rules/starter
import ./rules/units { Percent }
import ./rules/warehouse { Reading, Warehouse }
import ./views/page { own_warehouse }

with test_tabs

test "every screen fits a phone" {
  tab = open_tab("/")
  tab.resize(360, 740)
  for screen in screens.Screen.all {
    tab.click(screen.label)
    expect not tab.overflows_horizontally(css("html"))
  }

  tab.click("Board")
  tab.click("Hand over B-15")
  expect not tab.overflows_horizontally(css("dialog"))
}

test "both steps of a shift change fit a phone" {
  set_time_limit(120s)
  tab = open_tab("/")
  tab.resize(360, 740)
  for _ in 0..5 { tab.click("Skip an hour") }
  for button in ["Shift change", "Next"] {
    tab.click(button)
    expect not tab.overflows_horizontally(css("dialog"))
    expect not tab.overflows_horizontally(css(".sheet-body"))
  }
}

test "random steps don't break the practice warehouse" {
  set_time_limit(120s)
  open_tab("/").run_random_steps(60)
}

test "random steps don't break a new warehouse" {
  set_time_limit(120s)
  own_warehouse(3, 2).run_random_steps(80)
}

// It has 200 batteries, 80 scanners and a full history. Every 25th battery is worn.
fn large_warehouse() -> Warehouse {
  var site = starter.numbered(200, 80, 40, 0), rng = random.new(1)
  for at in 0..warehouse.max_runs {
    battery = rng.below(200)
    loan = Loan { scanner: rng.below(80), area: 0, until: at }
    used = (if battery % 25 == 0 { 85 } else { 55 }) + rng.below(10)
    site.move(battery, :in_use(loan), Reading { charge: 100, at })
    site.move(battery, :waiting, Reading { charge: 100 - used, at, minutes_used: 480 })
    site.move(battery, :ready, Reading { charge: 100, at })
  }

  site
}

test "a large warehouse is diagnosed and planned" {
  set_time_limit(180s)
  tab = open_tab("/")
  tab.store(:local, "warehouse", `{"site":` + json.encode(large_warehouse()) + "}")
  tab.click("My warehouse")
  expect tab.count(css("article .badge.danger")) == 8
  expect tab.texts(css(".summary small"))[0] == "80 of 80 scanners covered, with no swaps"

  tab.click("Hand over B-02")
  tab.click("Record handover")
  expect tab.texts(css(".stack-in_use h3")) == ["B-02"]
}

test "in a large warehouse, every scanner can have been repaired" {
  set_time_limit(180s)
  var site = large_warehouse()
  for scanner in 1..80 {
    site.record_repair(scanner, 0)
    for turn in 0..2 {
      fixtures.add_run(edit site, 1 + (scanner + turn) % 24, scanner, 40, 480)
    }
  }

  tab = page.open_at(6, site)
  tab.click("Diagnosis")
  tab.click(css("li [aria-label='About S-1']"))
  tab.click("Record a repair")
  tab.click("Close")
  expect tab.texts(css("[aria-label=Scanners] .badge"))
    == List<Text>.filled(79, "No fault found") + ["Untested"]
  expect tab.count(css("[aria-label=Batteries] .badge.danger")) == 8
}

test "a large warehouse changes its shift on one sheet" {
  set_time_limit(300s)
  var site = large_warehouse()
  for id in 0..80 {
    loan = Loan { scanner: id, area: 0, until: page.start }
    site.move(id, :in_use(loan), Reading { charge: 100, at: page.start - 480 })
  }

  tab = page.open_at(14, site)
  tab.click("Shift change")
  for at in 0..80 { tab.type(css("#back-{at}"), "40") }

  tab.click("Next")
  lent = page.sent(tab)
  expect lent.size == 80 and page.placed(tab).count(it => it.ends_with("Charging")) == 40
  tab.click("Record shift change")

  after = page.saved_site(tab)
  expect List.filled_by(80, id => after.batteries[after.battery_in(id) else 0].name) == lent
  expect after.runs[..4920] == site.runs[80..]
  expect after.runs[4920..].map(run => run.setup.scanner) == List.filled_by(80, id => Size(id))
}

// slow/large_boards.mjs times each step of this.
test "a large warehouse with 75 open questions loads, waits and changes its shift in good time" {
  set_time_limit(120s)
  site = fixtures.after_a_first_shift(List.filled_by(250, id => if id % 10 < 3 { 22 } else { 44 }))
  tab = page.open_at(7, site)
  asked = tab.texts(css(".summary b"))[3..]
  fast = List.filled_by(75, at => at / 3 * 10 + at % 3 + 1)
  expect asked == fast.map(number => "B-{number.zero_pad(2)} or S-{number}?")
  expect tab.is_visible("None so far")

  wait(3m)
  for button in ["Shift change", "Next", "Record shift change"] { tab.click(button) }
  expect page.cards(tab, "in_use").size > 200
}

test "however many questions are open, the largest warehouse is planned each minute in good time" {
  set_time_limit(60s)
  (fast_in_ten, questions) = each((1, 29), (3, 82), (5, 58))
  var rng = random.new(fast_in_ten)
  tab = page.open_at(7, fixtures.after_a_first_shift(List.filled_by(300, _ => {
    Percent((if rng.below(10) < fast_in_ten { 18 } else { 41 }) + rng.below(7))
  })))

  wait(5m)
  expect tab.texts(css(".summary b")).count(it => it.ends_with("?")) == questions
}
