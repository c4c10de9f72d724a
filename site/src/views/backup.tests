import json
import test_tabs { BrowserTab, css, open_tab }
import ../rules/fixtures { steady_board }
import ../rules/starter
import ./page { cards, move, own_warehouse, plant }

with test_tabs

fn open_backup(tab: BrowserTab, name: Str, text: Str) {
  tab.add_file(name, "application/json", text.bytes)
  tab.type(css("input[type=file]"), name)
}

test "a backup carries a warehouse to another browser, unless it breaks a rule" {
  tab = own_warehouse(3, 1, slots: 1)
  move(tab, "B-02", "Charging")
  tab.click("Setup")
  tab.click("Download a backup")
  saved = tab.downloads()[0].text()

  other = open_tab("/", browser: "laptop")
  other.click("My warehouse")
  open_backup(other, "overfull.json", saved.replace(`"ready"`, `"charging"`))
  open_backup(other, "unrelated.json", `{"title": "Lunch"}`)
  expect other.is_visible("That file isn't a backup of this board, or it's damaged.")
  expect other.is_visible("Create the board")

  open_backup(other, "good.json", saved)
  expect cards(other, "charging") == ["B-02"] and cards(other, "ready") == ["B-01", "B-03"]
}

const small_backup = json.encode(starter.numbered(2, 1, 2, 0))

fn open_steady_board() -> BrowserTab {
  tab = own_warehouse(1, 1)
  plant(tab, steady_board())
  tab.click("Setup")
  tab
}

test "a backup that's opened by mistake hasn't replaced the warehouse after a reload" {
  tab = open_steady_board()
  open_backup(tab, "old.json", small_backup)
  tab.reload()
  tab.click("Board")
  expect cards(tab, "ready").size == 6
}

// What may follow the choice of a file, short of agreeing to it.
type Step =
  | open_a_backup
  | open_junk
  | escape
  | enter
  | reload
  | other_tab_saves
  | other_tab_is_unheard

test "whatever is done short of agreeing, a backup doesn't replace a warehouse that's set up" (
  is_practice: Bool,
  steps: [Step; 4],
) {
  set_time_limit(120s)
  tab = own_warehouse(3, 1)
  if is_practice { tab.click("Practice") }
  key = if is_practice { "practice" } else { "warehouse" }
  move(tab, "B-02", "Suspect")
  var kept = tab.stored(:local, key) else panic("it was saved")
  for step in [Step.open_a_backup] + steps[..] {
    match step {
      :open_a_backup | :open_junk => if tab.count(css("dialog")) == 0 {
        tab.click("Setup")
        open_backup(tab, "chosen.json", if step == :open_junk { "[]" } else { small_backup })
      }
      :escape => tab.press("escape")
      :enter => if tab.count(css("dialog")) > 0 { tab.press("enter") }
      :reload => tab.reload()
      :other_tab_saves | :other_tab_is_unheard => {
        kept = kept.replace("B-01", "B-01 again")
        tab.store(:local, key, kept, is_heard: step == :other_tab_saves)
      }
    }

    expect tab.stored(:local, key) == kept
  }
}
