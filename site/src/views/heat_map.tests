import test_tabs { css, open_tab }

with test_tabs

test "a pair that has never been apart is alone in its row and its column" {
  tab = open_tab("/")
  tab.click("Diagnosis")

  // The pair's true drain is 7.6% × 1.55, which is 11.8% an hour.
  expect tab.texts(css("tbody tr:nth-child(6) td[class]")) == ["12"]
  expect tab.texts(css("tbody td:nth-child(10)[class]")) == ["12"]
  expect tab.texts(css("td.shade-2[data-tip^='B-09 in S-6']")) == ["12"]
}

test "the freezer's scanner looks ordinary once the cold is taken out" {
  tab = open_tab("/")
  tab.click("Diagnosis")
  hot = tab.texts(css("tbody tr:nth-child(7) td[class]:not(.shade-0)"))

  // Only the two worn batteries that it has had stand out, at 7.6% × 1.6 and 7.6% × 1.9.
  expect hot == ["12", "14"]
}
