import test_tabs { css, open_tab }

with test_tabs

test "each battery's card is in one column" {
  tab = open_tab("/")
  expect tab.texts(css(".stack-charging h3")) == ["B-03", "B-11", "B-16", "B-17"]
  expect tab.texts(css(".stack-waiting h3")) == ["B-06", "B-19"]
  expect tab.texts(css(".stack-ready h3")) == ["B-02", "B-07", "B-13", "B-15", "B-20"]
  expect tab.texts(css(".stack-suspect h3")) == ["B-18"]
  expect tab.texts(css(".count")) == ["4 of 4", "2", "5", "8", "1"]
}
