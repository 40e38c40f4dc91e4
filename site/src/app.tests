import test_tabs { css, open_tab }

with test_tabs

test "the page opens on an evening sky over a brown floor" {
  tab = open_tab("/")
  expect tab.texts(css("h1")) == ["The Winnowing Tray"]
  scenery = css("canvas[aria-hidden]")
  sky = tab.color_at(scenery, 640.0, 10.0)
  floor = tab.color_at(scenery, 640.0, tab.bounding_box(scenery).height - 100.0)
  expect sky.b > sky.r and floor.r > floor.b
}
