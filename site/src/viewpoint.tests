import test_tabs { BrowserTab, css, wait }
import ./rules/tray { rim }
import ./visiting { box_on_screen, floor, on_screen, open_page, open_window, wait_for_rest }

with test_tabs

test "a phone starts close up, can step back, and fits everything in" {
  tab = open_page()
  expect tab.attribute("Close up", "aria-pressed") == "false"
  tab.resize(390, 760)
  wait(200ms)
  expect tab.attribute("Close up", "aria-pressed") == "true"
  expect not tab.overflows_horizontally(css("html"))
  expect not tab.bounding_box(css(".toolbar")).overlaps(tab.bounding_box(css("section")))

  heap = on_screen(tab, xy(500.0, 160.0), is_close: true)
  expect tab.color_at(floor(), heap.x, heap.y).a == 255
  tab.click("Close up")
  wait(200ms)
  expect tab.color_at(floor(), heap.x, heap.y).a < 100
}

test "on a phone that's held sideways, the purity doesn't cover the buttons" {
  tab = open_page()
  tab.resize(667, 375)
  wait(200ms)
  expect not tab.bounding_box(css(".toolbar")).overlaps(tab.bounding_box(css("section")))
}

test "in a window of any shape, the purity covers neither the title, the buttons nor the heap" {
  set_time_limit(180s)
  tab = open_page()
  for width in [320, 480, 568, 640, 641, 740, 900, 901, 1280] {
    for height in [320, 375, 520, 521, 800] {
      tab.resize(width, height)
      wait(100ms)
      is_zoomed = tab.attribute("Close up", "aria-pressed") == "true"
      heap = box_on_screen(tab, home + xy(-rim.x, rim.y), home + xy(rim.x, 0.0), is_zoomed)
      panel = tab.bounding_box(css("section"))
      covered =
        (tab.bounding_boxes(css("h1, .toolbar")) + [heap]).filter(box => box.overlaps(panel))
      expect (width, height, covered.size) == (width, height, 0)
      expect not tab.overflows_horizontally(css("html"))
    }
  }
}

fn grit_mark(tab: BrowserTab) -> F64 { tab.bounding_box(css("#fan .kind-grit i")).x }

// Takes hold of the tray at a pixel, walks it downwind, and keeps hold of it.
fn carry(tab: BrowserTab, from: Vector, pixels: Int) {
  mark = grit_mark(tab)
  tab.point_at(floor(), from.x, from.y)
  tab.pointer_down()
  for moved in 2..=pixels by 2 {
    tab.point_at(floor(), from.x + F64(moved), from.y)
    wait(100ms)
    expect grit_mark(tab) == mark
  }

  wait(1s)
  expect grit_mark(tab) == mark
}

test "the close-up follows the tray only once it has been carried well away, and let go" {
  set_time_limit(240s)
  tab = open_window(390, 800)
  tab.click("Jiggle")
  wait_for_rest(tab)
  mark = grit_mark(tab)
  hold = on_screen(tab, xy(400.0, 230.0), is_close: true)
  carry(tab, hold, 30)
  tab.pointer_up()
  wait(1s)
  expect grit_mark(tab) == mark

  carry(tab, hold + xy(30.0, 0.0), 70)
  tab.pointer_up()
  wait(1s)
  expect (mark - grit_mark(tab)).round() == 100.0
}
