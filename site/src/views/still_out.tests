// Each of these is at 14:00, with no slots and B-06 in Suspect. B-03 is out until 20:00.
import test_tabs { BrowserTab, css }
import ../rules/fixtures { one_still_out, set_aside }
import ../rules/warehouse { Warehouse }
import ./page { marked, notes, open_at, read_in, saved, saved_site, sent, start }

with test_tabs

const record = "Record shift change"

fn notices(tab: BrowserTab) -> List<Text> { tab.texts(css(".still-out p")) }

// B-01 and B-02 come back, and are put in Suspect.
fn with_both_aside(site: Warehouse) -> BrowserTab {
  tab = open_at(14, site)
  read_in(tab, [40, 40])
  expect sent(tab).size == 2 and notices(tab).is_empty() and not tab.is_disabled(record)
  for battery in ["B-01", "B-02"] { tab.type("Place for {battery}", "Suspect") }
  tab
}

test "loans that take the spare of a scanner that's out are refused, until one isn't sent" {
  set_time_limit(120s)
  tab = with_both_aside(one_still_out(until: start))
  expect sent(tab).sorted() == ["B-04", "B-05"] and tab.is_disabled(record)
  expect notices(tab) == ["This would leave S-3 to run low at 17:35, with no spare."]
  expect marked(tab) == ["S-1"]
  expect tab.is_visible("It takes B-04, which leaves a scanner that's still out with no spare.")

  tab.type("Battery for S-2", "Nothing")
  expect notices(tab).is_empty() and tab.is_visible("It's a gap. Nothing goes out.")
  tab.click(record)
  expect saved_site(tab).runs.size == 74
  expect notes(tab, "B-03")[1] == "Swap for B-05 at 17:35"
}

test "the offer to end that scanner's loan is saved only with the sheet, and can be taken back" {
  set_time_limit(120s)
  site = one_still_out(until: start)
  tab = with_both_aside(site)
  tab.click("End S-3's loan at 17:35")
  expect notices(tab) == ["S-3's loan will end at 17:35, once this sheet is recorded."]
  expect not tab.is_disabled(record) and saved_site(tab) == site

  tab.click("Leave S-3's loan until 20:00")
  expect tab.is_disabled(record)
  tab.click("End S-3's loan at 17:35")
  tab.click(record)
  expect notes(tab, "B-03")[1] == "Lasts until 17:35"
  tab.click("Undo")
  expect saved_site(tab) == site
}

test "a scanner that's left short by anything but the loans is only warned of" {
  set_time_limit(120s)
  tab = with_both_aside(set_aside(one_still_out(until: start), [3, 4]))
  expect sent(tab) == ["Nothing", "Nothing"] and marked(tab).is_empty()
  expect notices(tab)
    == ["Running low with no spare: S-3 at 17:35. That doesn't hold up this sheet."]
  tab.click(record)
  expect notes(tab, "B-03")[1] == "Runs low at 17:35, with no spare"
}
