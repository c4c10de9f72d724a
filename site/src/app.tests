import test_tabs { css, open_tab }
import ./views/page { own_warehouse }

with test_tabs

test "every screen fits a phone" {
  tab = open_tab("/")
  tab.resize(360, 740)
  for screen in screens.Screen.all {
    tab.click(screen.label)
    expect not tab.overflows_horizontally(css("html"))
  }

  tab.click("Board")
  tab.click("Hand over B-15")
  expect not tab.overflows_horizontally(css("dialog"))
}

test "random steps don't break the practice warehouse" {
  set_time_limit(120s)
  open_tab("/").run_random_steps(60)
}

test "random steps don't break a new warehouse" {
  set_time_limit(120s)
  own_warehouse(3, 2).run_random_steps(80)
}
