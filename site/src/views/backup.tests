import json
import test_tabs { BrowserTab, css, open_tab }
import ../rules/fixtures { steady_board }
import ../rules/starter
import ./page { cards, move, own_warehouse, plant }

with test_tabs

fn open_backup(tab: BrowserTab, name: Str, text: Str) {
  tab.add_file(name, "application/json", text.bytes)
  tab.type(css("input[type=file]"), name)
}

test "a backup carries a warehouse to another browser, unless it breaks a rule" {
  tab = own_warehouse(3, 1, slots: 1)
  move(tab, "B-02", "Charging")
  tab.click("Setup")
  tab.click("Download a backup")
  saved = tab.downloads()[0].text()

  other = open_tab("/", browser: "laptop")
  other.click("My warehouse")
  open_backup(other, "overfull.json", saved.replace(`"ready"`, `"charging"`))
  open_backup(other, "unrelated.json", `{"title": "Lunch"}`)
  expect other.is_visible("That file isn't a backup of this board, or it's damaged.")
  expect other.is_visible("Create the board")

  open_backup(other, "good.json", saved)
  expect cards(other, "charging") == ["B-02"] and cards(other, "ready") == ["B-01", "B-03"]
}

const small_backup = json.encode(starter.numbered(2, 1, 2, 0))

fn open_steady_board() -> BrowserTab {
  tab = own_warehouse(1, 1)
  plant(tab, steady_board())
  tab.click("Setup")
  tab
}

test "a backup that's opened by mistake hasn't replaced the warehouse after a reload" {
  tab = open_steady_board()
  open_backup(tab, "old.json", small_backup)
  tab.reload()
  tab.click("Board")
  expect cards(tab, "ready").size == 6
}
