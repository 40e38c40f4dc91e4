import test_tabs { css, open_tab, wait }
import ./picture/camera { whole_floor }
import ./rules/vector { xy }

with test_tabs

test "the page opens on an evening sky over a brown floor" {
  tab = open_tab("/")
  expect tab.texts(css("h1")) == ["The Winnowing Tray"]
  scenery = css("canvas[aria-hidden]")
  sky = tab.color_at(scenery, 640.0, 10.0)
  floor = tab.color_at(scenery, 640.0, tab.bounding_box(scenery).height - 100.0)
  expect sky.b > sky.r and floor.r > floor.b
}

test "the tray is drawn, with nothing under it yet" {
  tab = open_tab("/")
  wait(100ms)
  camera = whole_floor(xy(1280.0, tab.bounding_box(css("#floor")).height))
  heap = camera.to_screen(xy(400.0, 150.0))
  below = camera.to_screen(xy(400.0, 80.0))
  expect tab.color_at(css("#floor"), heap.x, heap.y).a == 255
  expect tab.color_at(css("#floor"), below.x, below.y).a == 0
}
