import test_tabs { css, open_tab }
import ./page { across, cards }

with test_tabs

test "a worn battery's page shows its runs, and offers to set it aside" {
  tab = open_tab("/")
  tab.click("About B-04")
  expect tab.has_text(css(".finding"), "It adds about 60% to the drain.")

  // Its latest run used 95% in eight hours.
  expect tab.count(css("dialog li")) == 5
  expect tab.texts(css("dialog li > :not(.line)"))[..2] == ["S-1 · Loading dock", "11.9 vs 7.5%/h"]

  tab.click("Move to Suspect")
  tab.click("Record handover")
  expect cards(tab, "suspect") == ["B-04", "B-18"]
}

test "half of a pair isn't singled out" {
  tab = open_tab("/")
  tab.click("About B-09")
  expect tab.texts(css(".finding"))
    == ["It has never been apart from S-6, so they share one verdict."]
  expect tab.is_visible("Expected without B-09 and S-6") and not tab.is_visible("Move to Suspect")
}

test "a run's two dots are as far along as its two drains" {
  tab = open_tab("/")
  tab.click("About B-04")
  line = "dialog li:first-child .line"
  ratio = across(tab, "{line} .actual", line) / across(tab, "{line} .otherwise", line)
  expect (ratio - 11.9 / 7.5).abs() < 0.03
}
