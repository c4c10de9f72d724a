import test_tabs { BrowserTab, css, open_tab }
import ./page { cards, move, own_warehouse }

with test_tabs

fn open_backup(tab: BrowserTab, name: Str, text: Str) {
  tab.add_file(name, "application/json", text.bytes)
  tab.type(css("input[type=file]"), name)
}

test "a backup carries a warehouse to another browser, unless it breaks a rule" {
  tab = own_warehouse(3, 1, slots: 1)
  move(tab, "B-02", "Charging")
  tab.click("Setup")
  tab.click("Download a backup")
  saved = tab.downloads()[0].text()

  other = open_tab("/", browser: "laptop")
  other.click("My warehouse")
  open_backup(other, "overfull.json", saved.replace(`"ready"`, `"charging"`))
  open_backup(other, "unrelated.json", `{"title": "Lunch"}`)
  expect other.is_visible("That file isn't a backup of this board, or it's damaged.")
  expect other.is_visible("Create the board")

  open_backup(other, "good.json", saved)
  expect cards(other, "charging") == ["B-02"] and cards(other, "ready") == ["B-01", "B-03"]
}
