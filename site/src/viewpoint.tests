import test_tabs { BrowserTab, css, wait }
import ./visiting { floor, on_screen, open_page, open_window, wait_for_rest }

with test_tabs

test "a phone starts close up, and can step back" {
  tab = open_page()
  expect tab.attribute("Close up", "aria-pressed") == "false"
  tab.resize(390, 760)
  wait(200ms)
  expect tab.attribute("Close up", "aria-pressed") == "true"

  heap = on_screen(tab, xy(500.0, 160.0), is_close: true)
  expect tab.color_at(floor(), heap.x, heap.y).a == 255
  tab.click("Close up")
  wait(200ms)
  expect tab.color_at(floor(), heap.x, heap.y).a < 100
}

fn grit_mark(tab: BrowserTab) -> F64 { tab.bounding_box(css("#fan .kind-grit i")).x }

// Takes hold of the tray at a pixel, walks it downwind, and keeps hold of it.
fn carry(tab: BrowserTab, from: Vector, pixels: Int) {
  mark = grit_mark(tab)
  tab.point_at(floor(), from.x, from.y)
  tab.pointer_down()
  for moved in 2..=pixels by 2 {
    tab.point_at(floor(), from.x + F64(moved), from.y)
    wait(100ms)
    expect grit_mark(tab) == mark
  }

  wait(1s)
  expect grit_mark(tab) == mark
}

test "the close-up follows the tray only once it has been carried well away, and let go" {
  set_time_limit(240s)
  tab = open_window(390, 800)
  tab.click("Jiggle")
  wait_for_rest(tab)
  mark = grit_mark(tab)
  hold = on_screen(tab, xy(400.0, 230.0), is_close: true)
  carry(tab, hold, 30)
  tab.pointer_up()
  wait(1s)
  expect grit_mark(tab) == mark

  carry(tab, hold + xy(30.0, 0.0), 70)
  tab.pointer_up()
  wait(1s)
  expect (mark - grit_mark(tab)).round() == 100.0
}
