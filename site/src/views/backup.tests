import json
import test_tabs { css, open_tab }
import ../rules/fixtures { steady_board }
import ../rules/starter
import ../rules/warehouse { Warehouse }
import ./page { cards, move, open_at, open_backup, own_warehouse, plant }

with test_tabs

test "a backup carries a warehouse to another browser, unless it breaks a rule" {
  tab = own_warehouse(3, 1, slots: 1)
  move(tab, "B-02", "Charging")
  tab.click("Setup")
  tab.click("Download a backup")
  saved = tab.downloads()[0].text()

  other = open_tab("/", browser: "laptop")
  other.click("My warehouse")
  open_backup(other, "overfull.json", saved.replace(`"ready"`, `"charging"`))
  open_backup(other, "unrelated.json", `{"title": "Lunch"}`)
  expect other.is_visible("That file isn't a backup of this board, or it's damaged.")
  expect other.is_visible("Create the board")

  open_backup(other, "good.json", saved)
  expect cards(other, "charging") == ["B-02"] and cards(other, "ready") == ["B-01", "B-03"]
}

const small_backup = json.encode(starter.numbered(2, 1, 2, 0))

test "a backup that's opened by mistake hasn't replaced the warehouse after a reload" {
  tab = open_at(6, steady_board())
  tab.click("Setup")
  open_backup(tab, "old.json", small_backup)
  tab.reload()
  tab.click("Board")
  expect cards(tab, "ready").size == 6
}

test "the question sets the two side by side, offers a download, and Cancel changes nothing" {
  tab = open_at(6, steady_board())
  tab.click("Setup")
  open_backup(tab, "old.json", small_backup)
  expect tab.texts(css("dialog p"))[..2] == [
    "The one that's open has 6 batteries, 3 scanners and 72 runs.",
    "The backup has 2 batteries, 1 scanner and 0 runs.",
  ]

  tab.click("Download the open one")
  expect json.decode<Warehouse>(tab.downloads()[0].text()) == steady_board()
  tab.click("Cancel")
  expect tab.count(css("dialog")) == 0 and tab.is_disabled("Undo")
  tab.reload()
  tab.click("Board")
  expect cards(tab, "ready").size == 6
}

test "a backup that's agreed to is opened, even after a Cancel, and can be undone" {
  tab = open_at(6, steady_board())
  tab.click("Setup")
  open_backup(tab, "old.json", small_backup)
  tab.click("Cancel")
  open_backup(tab, "old.json", small_backup)
  tab.click("Replace it")
  tab.click("Board")
  expect cards(tab, "ready") == ["B-01", "B-02"]
  tab.click("Undo")
  tab.click("Setup")
  tab.click("Download a backup")
  expect json.decode<Warehouse>(tab.downloads()[0].text()) == steady_board()
}

test "a file that isn't a backup is refused without the question" {
  tab = open_at(6, steady_board())
  tab.click("Setup")
  open_backup(tab, "unrelated.json", `{"title": "Lunch"}`)
  expect tab.is_visible("That file isn't a backup of this board, or it's damaged.")
  expect tab.count(css("dialog")) == 0
}

test "a yes doesn't cover what another tab has saved since the question was asked" {
  tab = open_at(6, steady_board())
  tab.click("Setup")
  open_backup(tab, "old.json", small_backup)
  is_heard = each(true, false)
  plant(tab, starter.numbered(3, 1, 2, 0), is_heard: is_heard)
  if not is_heard { tab.click("Replace it") }
  expect tab.count(css("dialog")) == 0
  tab.click("Board")
  expect cards(tab, "ready").size == 3
}

test "a tab that has been asleep doesn't open a backup over a board that another has set up" {
  tab = open_tab("/")
  tab.click("My warehouse")
  plant(tab, starter.numbered(3, 1, 2, 0), is_heard: false)
  open_backup(tab, "old.json", small_backup)
  expect cards(tab, "ready").size == 3
}

// What may follow the choice of a file, short of agreeing to it.
type Step =
  | open_a_backup
  | open_junk
  | escape
  | enter
  | reload
  | other_tab_saves
  | other_tab_is_unheard

test "whatever is done short of agreeing, a backup doesn't replace a warehouse that's set up" {
  set_time_limit(120s)
  tab = own_warehouse(3, 1)
  move(tab, "B-02", "Suspect")
  var kept = tab.stored(:local, "warehouse") else panic("it was saved")
  first = Step.all[each(0..Step.all.size)]
  for step in Step.all.flat_map(second => [Step.open_a_backup, first, second]) {
    match step {
      :open_a_backup | :open_junk => if tab.count(css("dialog")) == 0 {
        tab.click("Setup")
        open_backup(tab, "chosen.json", if step == :open_junk { "[]" } else { small_backup })
      }
      :escape => tab.press("escape")
      :enter => if tab.count(css("dialog")) > 0 { tab.press("enter") }
      :reload => tab.reload()
      :other_tab_saves | :other_tab_is_unheard => {
        kept = kept.replace("B-01", "B-01 again")
        tab.store(:local, "warehouse", kept, is_heard: step == :other_tab_saves)
      }
    }

    expect tab.stored(:local, "warehouse") == kept
  }
}

const cut_short = `{"site": {"batteries": [`

test "saved text that can't be read can be downloaded as it is" {
  tab = open_tab("/")
  (mode, key) = each(("My warehouse", "warehouse"), ("Practice", "practice"))
  text = each(cut_short, " Entrepôt\r\n")
  tab.click(mode)
  expect not tab.is_visible("Download what was saved")
  tab.store(:local, key, text)
  tab.reload()
  expect tab.has_text(css("[role=alert].danger"), "couldn't be read")
  tab.click("Download what was saved")
  expect tab.downloads().map(it => it.text()) == [text]
  expect tab.stored(:local, key) == text
}

test "a tab that has been asleep downloads that text, and not the board that has replaced it" {
  tab = own_warehouse(1, 1)
  tab.store(:local, "warehouse", cut_short)
  tab.store(:local, "warehouse.unread", cut_short, is_heard: false)
  plant(tab, starter.numbered(3, 1, 2, 0), is_heard: false)
  tab.click("Download what was saved")
  expect tab.downloads().map(it => it.text()) == [cut_short]
}
