import test_tabs { BrowserTab, becomes_true, css, wait }
import ./rules/vector { xy }
import ./visiting {
  counted, expect_new_harvest, floor, is_drawn, on_screen, open_small_page, point, shown, tap,
}

with test_tabs

const no_room = "There's no room in the tray."
const too_dirty = "The miller takes nothing under 95% pure."

test "a new harvest can be neither bagged nor added to, and asking moves nothing" {
  set_time_limit(120s)
  tab = open_small_page()
  expect_new_harvest(tab)
  tab.click("Bag")
  tab.click("Fill")
  wait(100ms)
  expect tab.is_visible(too_dirty) and tab.is_visible(no_room)
  wait(1s)
  expect_new_harvest(tab)
}

// Flicks the tray straight up, and waits for it to be empty.
fn flick(tab: BrowserTab) {
  point(tab, 400.0, 150.0)
  tab.pointer_down()
  point(tab, 400.0, 290.0)
  tab.pointer_up()
  expect becomes_true(2s, () => tab.texts(css("#purity")) == ["Empty"])
}

test "Fill isn't fooled by a tray whose grain is in the air" {
  set_time_limit(120s)
  tab = open_small_page()
  flick(tab)
  tab.press("f")
  wait(1s)
  expect tab.name_of(css(".playing")) == "Fill" and not tab.is_visible(no_room)
  expect becomes_true(10s, () => tab.is_visible(no_room))
  husks = shown(tab, :husk)
  expect counted(tab)[2] == "Husks {husks} 0 {170 - husks} 300 0 470 470"
  expect tab.texts(css("#lot")) == ["Good wheat"] and tab.count(css(".playing")) == 0
}

test "a pour that's waiting for the grain holds its turn, and a hand cancels it" {
  set_time_limit(120s)
  tab = open_small_page()
  flick(tab)
  for key in ["b", "f", "j", "j"] { tab.press(key) }
  wait(500ms)
  expect tab.name_of(css(".playing")) == "Bag"
  expect tab.texts(css("#waiting")) == ["Waiting: Fill, Jiggle, Jiggle"]
  point(tab, 900.0, 0.0)
  tab.pointer_down()
  tab.pointer_up()
  for _ in 0..4 {
    wait(2s)
    expect tab.count(css(".playing, .waiting, .toast")) == 0
  }
}

test "the sack and the baskets are drawn, and a tap on one waits its turn as its button does" {
  set_time_limit(120s)
  tab = open_small_page()
  tab.click("Rub")
  for x in [78.0, 166.0, 248.0] {
    expect is_drawn(tab, xy(x, 65.0))
    tap(tab, x, 65.0)
  }

  expect tab.name_of(css(".playing")) == "Rub"
  expect tab.texts(css("#waiting")) == ["Waiting: Bag, Fill, Fill"]
  wait(3500ms)
  expect tab.is_visible(too_dirty) and tab.is_visible(no_room)
}

test "a drag that starts on the sack scoops as it always did, and an interrupted touch does nothing" {
  set_time_limit(120s)
  tab = open_small_page()
  sack = on_screen(tab, xy(78.0, 65.0))
  tab.finger_down(floor(), sack.x, sack.y)
  tab.cancel_touch()
  point(tab, 78.0, 65.0)
  tab.pointer_down()
  point(tab, 900.0, 0.0)
  wait(500ms)
  expect is_drawn(tab, xy(900.0, 0.0))
  tab.pointer_up()
  wait(500ms)
  expect tab.count(css(".playing, .waiting, .toast")) == 0
}
