import test_tabs { BrowserTab, TestColor, wait }
import ./rules/vector { Vector }
import ./visiting { floor, on_screen, open_page }

with test_tabs

// The colors of whatever is drawn along a level line of the world.
fn colors_along(tab: BrowserTab, from: Vector, pixels: Int) -> List<TestColor> {
  start = on_screen(tab, from)
  colors = List.filled_by(pixels / 2, i => tab.color_at(floor(), start.x + 2.0 * F64(i), start.y))
  colors.filter(color => color.a > 240)
}

fn is_golden(color: TestColor) -> Bool { color.r > 200 and color.b < 100 }
fn is_pale(color: TestColor) -> Bool { color.r > 200 and color.b > 150 }

test "after two tosses, pale husks are drawn on the ground downwind, and golden kernels in the tray" {
  set_time_limit(180s)
  tab = open_page()
  expect colors_along(tab, xy(850.0, 0.0), 300).is_empty()
  tab.click("Toss")
  wait(1s)
  tab.click("Toss")
  wait(7s)
  ground = colors_along(tab, xy(850.0, 0.0), 300)
  heap = colors_along(tab, xy(320.0, 135.0), 120)
  expect ground.any(is_pale) and not ground.any(is_golden)
  expect heap.count(is_golden) > 3 * heap.count(is_pale)
}
