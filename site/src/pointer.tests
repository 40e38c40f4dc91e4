import test_tabs { BrowserTab, css, wait }
import ./visiting {
  cursor_of, floor, is_drawn, on_screen, open_page, open_small_page, point, shown,
}

with test_tabs

test "a flick of the tray tosses husks out, and one quick sweep of the ground brings them back" {
  set_time_limit(120s)
  tab = open_page()
  point(tab, 400.0, 150.0)
  tab.pointer_down()
  point(tab, 400.0, 290.0)
  tab.pointer_up()

  // The lightest husks take this long to float down.
  wait(7s)
  expect shown(tab, :husk) < 150 and shown(tab, :kernel) > 345

  point(tab, 1380.0, 0.0)
  tab.pointer_down()
  point(tab, 20.0, 0.0)
  tab.pointer_up()
  wait(3s)
  expect tab.texts(css("#fraction")) == ["360 kernels in 635 pieces"]
  expect shown(tab, :husk) == 170 and shown(tab, :kernel) == 360
}

test "the mitt comes off its peg, rubs, and goes back" {
  set_time_limit(120s)
  tab = open_page()
  expect is_drawn(tab, xy(82.0, 280.0))
  point(tab, 75.0, 290.0)
  tab.pointer_down()
  for stroke in 0..8 {
    point(tab, 360.0 + 80.0 * F64(stroke % 2), 185.0)
    wait(200ms)
  }

  expect not is_drawn(tab, xy(82.0, 280.0))
  tab.pointer_up()
  wait(1s)
  freed = 40 - shown(tab, :coated)
  expect freed > 0 and shown(tab, :kernel) == 360 + freed and shown(tab, :husk) == 170 + freed
  expect is_drawn(tab, xy(82.0, 280.0))
}

test "grabbing the tray stops a chore" {
  tab = open_page()
  tab.click("Jiggle")
  wait(200ms)
  expect tab.count(css(".playing")) == 1
  point(tab, 400.0, 150.0)
  tab.pointer_down()
  expect tab.count(css(".playing")) == 0
}

test "a second finger doesn't take the tray, and an interrupted touch lets it down" {
  set_time_limit(120s)
  tab = open_page()
  (start, low, ground) = (
    on_screen(tab, xy(400.0, 150.0)),
    on_screen(tab, xy(400.0, 90.0)),
    on_screen(tab, xy(900.0, 0.0)),
  )
  tab.finger_down(floor(), start.x, start.y)
  tab.finger_move(floor(), low.x, low.y)
  tab.finger_down(floor(), ground.x, ground.y, finger: 2)
  tab.finger_move(floor(), ground.x + 50.0, ground.y, finger: 2)
  tab.finger_up(finger: 2)
  wait(1s)
  expect is_drawn(tab, xy(400.0, 70.0))
  tab.cancel_touch()
  wait(1500ms)
  expect not is_drawn(tab, xy(400.0, 70.0)) and is_drawn(tab, xy(400.0, 220.0))
}

test "a right click on the tray leaves a jiggle playing, and a left click stops it" {
  set_time_limit(120s)
  tab = open_small_page()
  tab.click("Close up")
  tab.click("Jiggle")
  wait(200ms)
  tab.right_click(floor())
  wait(200ms)
  expect tab.name_of(css(".playing")) == "Jiggle"
  tab.click(floor())
  expect tab.count(css(".playing")) == 0
}

fn cursor_at(tab: BrowserTab, x: F64, y: F64) -> Text {
  point(tab, x, y)
  cursor_of(tab)
}

test "the cursor shows what a press would do, and that the tray is held" {
  set_time_limit(120s)
  tab = open_page()

  // These are the tray, the mitt and the ground.
  for (x, y) in [(400.0, 150.0), (75.0, 290.0), (900.0, 0.0)] {
    expect cursor_at(tab, x, y) == "grab"
  }

  for vessel in [78.0, 166.0, 248.0] { expect cursor_at(tab, vessel, 65.0) == "pointer" }
  expect cursor_at(tab, 900.0, 400.0) == "auto"
  point(tab, 400.0, 150.0)
  tab.pointer_down()
  expect cursor_of(tab) == "grabbing"
  tab.pointer_up()
  expect cursor_of(tab) == "grab"
}
