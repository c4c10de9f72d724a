// Each run that's typed here takes five hours, on a loan that's short enough to need no spare.
import test_tabs { css, open_tab }
import ./page { own_warehouse, record_run }

with test_tabs

test "a run is listed as it was recorded, and can be downloaded or deleted" {
  tab = own_warehouse(2, 2)
  tab.click("History")
  expect tab.is_visible("No battery has come back from a scanner yet.")

  tab.click("Board")
  record_run(tab, "B-02", "S-1", 38, 300, until: "08:00")
  tab.click("History")
  expect tab.texts(css("tbody td"))[..8]
    == ["2027-03-01 06:00", "B-02", "S-1", "Main floor", "100%", "38%", "5 h", "12.4"]

  tab.click("Download CSV")
  line = tab.downloads()[0].text().lines()[1].replace(`"`, "")
  expect line == "2027-03-01 06:00,B-02,S-1,Main floor,100,38,300"

  tab.click("Delete the run of B-02 that ended 2027-03-01 06:00")
  expect tab.is_visible("No battery has come back from a scanner yet.")
}

test "typed runs raise a question about a pair, and one run apart answers it" {
  set_time_limit(120s)
  tab = own_warehouse(3, 3)
  for _ in 0..2 {
    record_run(tab, "B-01", "S-1", 60, 300, until: "08:00")
    record_run(tab, "B-02", "S-2", 60, 300, until: "08:00")
    record_run(tab, "B-03", "S-3", 30, 300, until: "08:00")
  }

  expect tab.texts(css(".summary b")).last() == "B-03 or S-3?"
  expect tab.is_visible("None so far")

  record_run(tab, "B-01", "S-3", 30, 300, until: "08:00")
  expect tab.texts(css(".summary small")).last() == "S-3"
}

test "the practice warehouse's newest run is first" {
  tab = open_tab("/")
  tab.click("History")
  expect tab.texts(css("tbody td"))[0] == "2027-01-10 22:00"
}
