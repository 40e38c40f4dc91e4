import test_tabs { TestColor, wait }
import ./visiting { colors_along, is_golden, open_page }

with test_tabs

// This takes in the dullest kernels too, so as to find any that has strayed.
fn could_be_grain(color: TestColor) -> Bool { color.r > 200 and color.b < 100 }

fn is_pale(color: TestColor) -> Bool { color.r > 200 and color.b > 150 }

test "after two tosses, pale husks are drawn on the ground downwind, and golden kernels in the tray" {
  set_time_limit(180s)
  tab = open_page()
  expect colors_along(tab, xy(850.0, 0.0), 300).is_empty()
  tab.click("Toss")
  wait(1s)
  tab.click("Toss")
  wait(7s)
  ground = colors_along(tab, xy(850.0, 0.0), 300)
  heap = colors_along(tab, xy(320.0, 135.0), 120)
  expect ground.any(is_pale) and not ground.any(could_be_grain)
  expect heap.count(is_golden) > 3 * heap.count(is_pale)
}
