import test_tabs { BoundingBox, BrowserTab, css, wait }
import ./picture/basket
import ./picture/camera { close_up }
import ./rules/tray { home }
import ./rules/vector { xy }
import ./visiting { floor, open_page }

with test_tabs

const buried = "No stone is on top yet. Jiggle to bring them up."

fn open_phone(width: Int, height: Int) -> BrowserTab {
  tab = open_page()
  tab.resize(width, height)
  wait(200ms)
  tab
}

// Whether any notice lies over the tray or its handles, in a close-up.
fn is_tray_covered(tab: BrowserTab) -> Bool {
  stage = tab.bounding_box(floor())
  camera = close_up(xy(stage.width, stage.height), home.x)
  corner = camera.to_screen(home + xy(-basket.reach.x, basket.reach.y))
  size = xy(2.0 * basket.reach.x, basket.reach.y + 14.0) * camera.scale
  tray = BoundingBox { x: corner.x, y: corner.y, width: size.x, height: size.y }
  tab.bounding_boxes(css(".toast")).any(box => box.overlaps(tray))
}

test "five presses of Pick on a phone bring one notice, which leaves the tray in view" {
  set_time_limit(120s)
  tab = open_phone(390, 800)
  for _ in 0..5 {
    tab.click("Pick")
    wait(200ms)
  }

  expect tab.count(css(".toast")) == 1 and tab.is_visible(buried)
  expect not is_tray_covered(tab)
}
