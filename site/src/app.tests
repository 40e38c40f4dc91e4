import test_tabs { css, wait }
import ./rules/stock { Kind }
import ./rules/vector { xy }
import ./visiting { is_drawn, open_page, shown }

with test_tabs

test "the page opens on an evening sky over a brown floor" {
  tab = open_page()
  expect tab.texts(css("h1")) == ["The Winnowing Tray"]
  scenery = css(".stage canvas[aria-hidden]")
  sky = tab.color_at(scenery, 640.0, 10.0)
  floor = tab.color_at(scenery, 640.0, tab.bounding_box(scenery).height - 100.0)
  expect sky.b > sky.r and floor.r > floor.b
}

test "the tray is drawn, with nothing under it yet" {
  tab = open_page()
  expect is_drawn(tab, xy(400.0, 150.0)) and not is_drawn(tab, xy(400.0, 80.0))
}

test "a full tray is counted exactly" {
  tab = open_page()
  expect tab.texts(css("#counts li"))
    == ["Kernels 360", "Coated kernels 40", "Husks 170", "Grit 60", "Stones 5"]

  // 360 / 635 is 56.69%.
  expect tab.texts(css("#purity, #fraction")) == ["56.6% pure", "360 kernels in 635 pieces"]
}

test "a toss empties the tray, and the grain comes back with fewer husks" {
  set_time_limit(120s)
  tab = open_page()
  tab.click("Toss")
  wait(1100ms)
  expect tab.texts(css("#purity")) == ["Empty"]
  wait(4s)
  kernels = shown(tab, :kernel)
  total = Kind.all.sum(kind => shown(tab, kind))
  expect kernels > 350 and shown(tab, :husk) < 140
  expect tab.texts(css("#fraction")) == ["{kernels} kernels in {total} pieces"]
  expect tab.texts(css("#purity"))
    == ["{kernels * 100 / total}.{kernels * 1000 / total % 10}% pure"]
}

test "with the breeze turned off, the husks come back too" {
  set_time_limit(120s)
  tab = open_page()
  tab.type("Breeze", "0")
  expect tab.is_visible("Still")
  tab.click("Toss")
  wait(5s)
  expect shown(tab, :husk) > 165
}

test "at every moment of a rub, each coat that has gone is one more kernel and one more husk" {
  set_time_limit(120s)
  tab = open_page()
  tab.click("Rub")
  for _ in 0..7 {
    wait(500ms)
    freed = 40 - shown(tab, :coated)
    expect shown(tab, :kernel) == 360 + freed and shown(tab, :husk) == 170 + freed
  }

  expect shown(tab, :coated) < 20
}
