// Follows "A first shift" in README.md, step by step. Change the two together.
import test_tabs { css, wait }
import ./views/page { alerts, cards, notes, own_warehouse, placed, read_in, sent, verdict }

with test_tabs

test "a new supervisor sets up, hands out a shift, reads it back and sees what was learned" {
  set_time_limit(120s)
  tab = own_warehouse(6, 3, slots: 3)
  expect cards(tab, "ready") == ["B-01", "B-02", "B-03", "B-04", "B-05", "B-06"]

  read_in(tab, [])
  expect sent(tab) == ["B-01", "B-02", "B-03"]
  tab.click("Record shift change")
  for number in 1..=3 {
    expect notes(tab, "B-0{number}") == ["S-{number} · Main floor", "Lasts until 14:00"]
  }

  wait(8h)
  tab.click("Shift change")
  for (battery, charge) in [("B-01", "40"), ("B-02", "40"), ("B-03", "10")] {
    tab.type("{battery}'s charge (%)", charge)
    expect tab.value("Hours that {battery} was used") == "8"
  }

  tab.click("Next")
  expect sent(tab) == ["B-04", "B-05", "B-06"]
  expect placed(tab) == ["B-01 Charging", "B-02 Charging", "B-03 Charging"]
  expect alerts(tab)[2] == "It won't last until 22:00, so the plan has a swap: B-01 at 20:40."
  tab.click("Record shift change")

  for name in ["B-01", "B-02", "S-1", "S-2"] {
    expect verdict(tab, name).ends_with("No fault found")
  }

  for name in ["B-03", "S-3"] { expect verdict(tab, name) == "? Unsure" }
  expect tab.texts(css(".question h3")) == ["B-03 or S-3?"]
  expect tab.texts(css(".question b"))
    == ["B-03 in S-1, in Main floor", "B-01 in S-3, in Main floor"]
  tab.click("Add to the plan: B-03 or S-3?")
  expect tab.texts(css(".question .status")) == List<Text>.filled(2, "Goes out at Tue 06:00")
}
