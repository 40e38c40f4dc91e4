import test_tabs { BrowserTab, TestColor, css, wait }
import ./rules/vector { xy }
import ./shared_storage { harvest_key }
import ./visiting {
  colors_along, counted, cursor_of, expect_new_harvest, figures_in, follow_coach, follow_coach_to,
  is_drawn, is_golden, open_small_page, open_window, point, reload, shown, toss, wait_for_rest,
}

with test_tabs

const unreadable = "The last harvest couldn't be opened."
const question = "Start a new harvest?"

// The colors along a line through the heap of a tray whose middle is at `x`.
fn heap_colors(tab: BrowserTab, x: F64) -> List<TestColor> {
  colors_along(tab, xy(x - 80.0, 140.0), 72)
}

test "a first visit and its reload show the same new harvest, with no notice and no question" {
  set_time_limit(240s)
  tab = open_small_page()
  colors = heap_colors(tab, 400.0)
  expect_new_harvest(tab)
  expect tab.count(css(".toast")) == 0
  reload(tab)
  expect_new_harvest(tab)
  expect tab.count(css(".toast")) == 0 and heap_colors(tab, 400.0) == colors
  tab.click("New harvest")
  wait(200ms)
  expect not tab.is_visible(question) and heap_colors(tab, 400.0) != colors
}

test "a tray that was tossed and carried is just so when the page is opened again" {
  set_time_limit(240s)
  first = open_small_page()
  toss(first)

  // Lower down, the press would take a stone that the toss has uncovered.
  point(first, 400.0, 205.0)
  first.pointer_down()
  for step in 1..=10 {
    point(first, 400.0 + 30.0 * F64(step), 205.0)
    wait(200ms)
  }

  first.pointer_up()
  wait(1s)
  wait_for_rest(first)
  wait(1s)
  (rows, colors) = (counted(first), heap_colors(first, 700.0))
  first.close()

  tab = open_small_page()
  expect is_drawn(tab, xy(700.0, 150.0)) and not is_drawn(tab, xy(400.0, 150.0))
  expect counted(tab) == rows and heap_colors(tab, 700.0) == colors
  tab.click("New harvest")
  expect tab.is_visible(question)
  tab.click("Cancel")
  expect counted(tab) == rows
  reload(tab)
  expect counted(tab) == rows and heap_colors(tab, 700.0) == colors
}

test "a harvest that can't be read gives way to a new one, which is then kept" {
  set_time_limit(240s)
  tab = open_small_page()
  for key in tab.stored_keys(:local) { tab.store(:local, key, "hello") }
  reload(tab)
  expect tab.is_visible(unreadable)
  expect_new_harvest(tab)
  toss(tab)
  rows = counted(tab)
  reload(tab)
  expect counted(tab) == rows and shown(tab, :husk) < 140 and tab.count(css(".toast")) == 0
}

test "in a browser whose storage is full, a toss and a jiggle play as usual" {
  set_time_limit(240s)
  tab = open_window(700, 500, is_storage_full: true)
  toss(tab)
  tab.click("Jiggle")
  wait(4s)
  expect shown(tab, :husk) < 140 and shown(tab, :grit) < 50 and tab.count(css(".toast")) == 0
  reload(tab)
  expect_new_harvest(tab)
  expect tab.count(css(".toast")) == 0
}

test "New harvest replaces what's kept, even if there's no room to keep the new one" {
  set_time_limit(240s)
  tab = open_small_page()
  tab.type("Breeze", "8")
  toss(tab)
  tab.set_storage_full(each(false, true))
  tab.click("New harvest")
  tab.click("Start over")
  reload(tab)
  expect_new_harvest(tab)
  expect tab.value("Breeze") == "5" and tab.count(css(".toast")) == 0
  tab.click("New harvest")
  expect not tab.is_visible(question)
}

test "the breeze is kept without being progress to lose, and Close up and Sound start afresh" {
  set_time_limit(240s)
  tab = open_small_page()
  tab.click("Close up")
  tab.click("Sound")
  tab.type("Breeze", "9")
  reload(tab)
  expect tab.value("Breeze") == "9" and tab.count(css("[aria-pressed=true]")) == 0
  tab.click("New harvest")
  expect not tab.is_visible(question)
}

test "nothing is written while chores play or the tray is held, but only once all is at rest" {
  set_time_limit(240s)
  tab = open_small_page()
  before = tab.stored(:local, harvest_key)
  for key in ["t", "j"] { tab.press(key) }
  for frame in 0..50 {
    if frame == 30 { tab.type("Breeze", "6") }
    wait(100ms)
    expect tab.count(css(".playing")) == 1 and tab.stored(:local, harvest_key) == before
  }

  point(tab, 400.0, 205.0)
  tab.pointer_down()
  wait(6s)
  expect tab.stored(:local, harvest_key) == before
  tab.pointer_up()
  wait(1s)
  expect tab.stored(:local, harvest_key) != before
}

test "a reload in the middle of a toss loses no piece, and drops the chores" {
  set_time_limit(240s)
  tab = open_small_page()
  for key in ["j", "t", "r", "r"] { tab.press(key) }
  wait(4100ms)
  expect tab.texts(css("#purity")) == ["Empty"] and tab.count(css(".waiting")) == 1
  reload(tab)
  expect tab.count(css(".playing, .waiting")) == 0
  wait_for_rest(tab)
  (grit, rows) = (shown(tab, :grit), counted(tab))
  expect grit < 50 and rows[3] == "Grit {grit} 0 {60 - grit} 170 0 230 230"
  expect shown(tab, :kernel) > 340 and rows[1].ends_with(" 160 160")

  // What has come down since is kept too, and doesn't fall a second time.
  reload(tab)
  expect counted(tab) == rows and tab.count(css(".advised")) == 1
}

test "a page that's hidden with its scoop in hand is kept, and the scoop is let go" {
  set_time_limit(240s)
  first = open_small_page()
  first.click("Jiggle")
  wait(3100ms)
  point(first, 400.0, 0.0)
  first.pointer_down()
  wait(1s)
  [in_tray, in_scoop, ..] = counted_grit(first) else panic("a row has seven figures")
  expect in_scoop > 0
  first.hide()

  tab = open_small_page()
  expect counted_grit(tab)[..2] == [in_tray, in_scoop] and cursor_of(tab) != "grabbing"
  wait_for_rest(tab)
  expect counted_grit(tab)[..2] == [in_tray + in_scoop, 0]
}

test "a tray that was held high at a reload sinks back once, and is kept there" {
  set_time_limit(240s)
  tab = open_small_page()
  point(tab, 400.0, 205.0)
  tab.pointer_down()
  for step in 1..=10 {
    point(tab, 400.0, 205.0 + 10.0 * F64(step))
    wait(200ms)
  }

  wait(3s)
  expect not is_drawn(tab, xy(400.0, 140.0)) and tab.count(css(".advised")) == 1
  reload(tab)
  wait_for_rest(tab)
  colors = heap_colors(tab, 400.0)
  reload(tab)
  expect is_drawn(tab, xy(400.0, 140.0)) and heap_colors(tab, 400.0) == colors
}

// This uses the keyboard, since the pointer may be in use.
fn counted_grit(tab: BrowserTab) -> List<Int> {
  tab.press_in("Count", "enter")
  row = tab.texts(css("tbody tr"))[3]
  tab.press("escape")
  figures_in(row)
}

test "a whole harvest is got in, with a reload at each lot, during a pour and at the verdict" {
  set_time_limit(15m)
  tab = open_small_page()
  expect heap_colors(tab, 400.0).any(is_golden)
  follow_coach_to(tab, "Fill")
  follow_coach(tab)
  tab.type("Breeze", "7")
  marks = tab.bounding_boxes(css("#fan i"))
  reload(tab)
  expect tab.texts(css("#lot, #purity, #sack b"))
    == ["Sweepings", "32.1% pure", "400 kernels, 100.0% pure"]
  expect tab.value("Breeze") == "7"
  expect tab.texts(css("#fan span")) == ["5 stones", "60 grit", "210 husks"]
  expect marks.size == 3 and tab.bounding_boxes(css("#fan i")) == marks
  tab.click("Count")
  expect tab.texts(css("tbody tr"))[0] == "Kernels 180 0 0 300 400 880 840"
  expect tab.has_text(css("#rubbed"), "rubbed off 40 coats")
  tab.click("Close")

  follow_coach_to(tab, "Bag")
  for key in ["b", "f"] { tab.press(key) }
  wait(1500ms)
  expect tab.name_of(css(".playing")) == "Bag" and 0 < shown(tab, :kernel) < 300
  reload(tab)
  expect tab.count(css(".playing, .waiting")) == 0
  expect tab.texts(css("#lot, #purity, #sack b"))
    == ["Sweepings", "Empty", "700 kernels, 100.0% pure"]

  wait_for_rest(tab)
  follow_coach(tab)
  tab.type("Breeze", "5")
  colors = heap_colors(tab, 400.0)
  reload(tab)
  expect tab.texts(css("#lot")) == ["Thin grain"]
  expect heap_colors(tab, 400.0) == colors and not colors.any(is_golden)
  expect tab.has_text(css("#coach"), "Turn the breeze down to 4 or less")
  expect tab.texts(css(".breeze b, .breeze small")) == ["5", "Steady"]
  tab.type("Breeze", "4")
  expect tab.texts(css(".breeze b, .breeze small")) == ["4", "Steady"]

  follow_coach_to(tab, "Bag")
  follow_coach(tab)
  verdict: List<Text> = ["Not a kernel lost", "1,000 of 1,000 kernels, 100.0% pure"]
  expect tab.texts(css("#verdict > *")) == verdict
  reload(tab)
  expect tab.texts(css("#verdict > *")) == verdict
  tab.click("New harvest")
  expect not tab.is_visible(question)
  reload(tab)
  expect_new_harvest(tab)
  expect tab.value("Breeze") == "5"
}

// An earlier version of the page kept this. It has one kernel in the tray, and the breeze at 7.
const one_kernel: List<Text> = [
  "2162431701 g2zJyN0w3wcBixAMCw+2HplBd1MgXCV5XKutyBneoPyCRi5F3YKLrfiy4gAAAAAAAAAA4gAAAAAAAAAAg",
  "out+LLiAAAAAACAUUDiAAAAAABwckDghzpCt1yUXyx2/LqE80f8AeIAAAAAAAAAAGFiAIKwQG3Hgout+LLib3deZ0Hey",
  "z/iRV955Xs77z/iAAAAAAAAIL1gYKECsniK+eK2GgLUea0KQOKwsKDd183nP+IpAAAAAAAUQIMcdEK03fthwEZsAGHAR",
  "mziAAAAAAAAAADgg/own7ET5eIAAAAAAAAAAOIAAAAAAAAAAOIAAAAAAAAAAOIAAAAAAAAAAIU8AkYu3UBDdEXd4gAAA",
  "AAAAAAAgout+LLiAAAAAAAAAADiAAAAAAAAAADiAAAAAAAAAACCi634suIAAAAAAADwP+IAAAAAAAAAAIKLrfiy4gAAA",
  "AAAAHlA4gAAAAAAAF5AoQlGLglBn2AIfaSvDdFF3UzpKvqCi634suIcahASQyB6veIAAAAAyEedveJDdJ+QfcMHQOIAA",
  "AAAAAAAAOIAAAAAAAAAABgr4gAAAAAAAAAAgout+LLi0hxK4/vscEDi4c/TkTGvX0DiN/QLOpLbDEDArciCgFBF3eIAA",
  "AAAAAAAAIKLrfiy4gAAAAAA4HBA4gAAAAAAAEnA",
]

test "a harvest of one kernel that an earlier version kept still opens, and can be bagged" {
  set_time_limit(120s)
  tab = open_window(700, 500, kept: one_kernel.join(""))
  expect tab.texts(css("#purity, #fraction")) == ["100.0% pure", "1 kernel in 1 piece"]
  expect tab.value("Breeze") == "7" and tab.count(css(".toast")) == 0
  tab.click("Bag")
  wait_for_rest(tab)
  expect tab.texts(css("#sack b, #verdict > *"))
    == ["1 kernel, 100.0% pure", "The harvest is in", "1 of 1,000 kernels, 100.0% pure"]
}
