// What lies over the picture has to keep clear of it, and of each other, in a window of any size.
import test_tabs { BrowserTab, css, open_blank_tab, wait }
import ./picture/camera { Camera, close_up, whole_floor }
import ./rules/mitt { peg }
import ./rules/tray { home }
import ./rules/vector { xy }
import ./visiting { floor, shown, wait_for_rest }

with test_tabs

const question = "Start a new harvest?"

// A touch screen has the larger buttons.
fn open_on_touch_screen(width: Int, height: Int) -> BrowserTab {
  tab = open_blank_tab()
  tab.add_touch_screen()
  tab.resize(width, height)
  tab.visit("/")
  tab.set_frame_rate(10)
  wait(200ms)
  tab
}

fn camera_of(tab: BrowserTab, is_close: Bool) -> Camera {
  stage = tab.bounding_box(floor())
  pixels = xy(stage.width, stage.height)
  if is_close { close_up(pixels, home.x) } else { whole_floor(pixels) }
}

test "on a small sideways phone, a finger on the mitt takes the mitt" {
  set_time_limit(240s)
  (width, height) = each((568, 320), (667, 331))
  is_close = each(true, false)
  tab = open_on_touch_screen(width, height)
  if tab.attribute("Close up", "aria-pressed") != "{is_close}" { tab.tap("Close up") }
  tab.tap("Toss")
  wait_for_rest(tab)
  seen_by = camera_of(tab, is_close)
  mitt = seen_by.to_screen(peg)
  tab.finger_down(floor(), mitt.x, mitt.y)
  tab.finger_up()
  wait(500ms)
  expect not tab.is_visible(question)

  tab.finger_down(floor(), mitt.x, mitt.y)
  for stroke in 0..8 {
    spot = seen_by.to_screen(home + xy(if stroke % 2 == 0 { -100.0 } else { 100.0 }, 40.0))
    tab.finger_move(floor(), spot.x, spot.y)
    wait(300ms)
  }

  tab.finger_up()
  expect shown(tab, :coated) < 40 and shown(tab, :kernel) > 360
  tab.tap("New harvest")
  expect tab.is_visible(question)
}
