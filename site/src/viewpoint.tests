import test_tabs { css, wait }
import ./visiting { floor, open_page }

with test_tabs

test "a phone starts close up, can step back, and fits everything in" {
  tab = open_page()
  expect tab.attribute("Close up", "aria-pressed") == "false"
  tab.resize(390, 760)
  wait(200ms)
  expect tab.attribute("Close up", "aria-pressed") == "true"
  expect not tab.overflows_horizontally(css("html"))
  expect not tab.bounding_box(css(".toolbar")).overlaps(tab.bounding_box(css("section")))

  heap = close_up(xy(390.0, tab.bounding_box(floor()).height), home.x).to_screen(xy(500.0, 160.0))
  expect tab.color_at(floor(), heap.x, heap.y).a == 255
  tab.click("Close up")
  wait(200ms)
  expect tab.color_at(floor(), heap.x, heap.y).a < 100
}

test "on a phone that's held sideways, the purity doesn't cover the buttons" {
  tab = open_page()
  tab.resize(667, 375)
  wait(200ms)
  expect not tab.bounding_box(css(".toolbar")).overlaps(tab.bounding_box(css("section")))
}
