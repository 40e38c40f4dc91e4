// Helpers for the page's tests.
import test_tabs { BoundingBox, BrowserTab, TestColor, becomes_true, css, open_blank_tab, wait }
import ./picture/camera { Camera, close_up, whole_floor }
import ./rules/stock { Kind }
import ./rules/tray { home }
import ./rules/vector { Vector, xy }

pub fn floor() -> Text { css("#floor") }

// `kept` is a harvest that the browser already has.
pub fn open_window(
  width: Int,
  height: Int,
  has_touch_screen: Bool = false,
  is_storage_full: Bool = false,
  kept: Str? = none,
) -> BrowserTab {
  tab = open_blank_tab()
  if has_touch_screen { tab.add_touch_screen() }
  if is_storage_full { tab.set_storage_full(true) }
  if kept is some(text) { tab.store(:local, "harvest", text) }
  tab.resize(width, height)
  tab.visit("/")
  settle_in(tab)
  tab
}

pub fn open_page() -> BrowserTab { open_window(1280, 800) }

// A small window is much quicker to paint. This one still shows the whole floor. The wait sets
// which gusts the first toss meets, and scooping.tests relies on the fan that those leave.
pub fn open_small_page() -> BrowserTab {
  tab = open_window(700, 500)
  wait(100ms)
  tab
}

pub fn reload(tab: BrowserTab) {
  tab.reload()
  settle_in(tab)
}

// The world runs the same at any frame rate, and fewer frames are quicker to test.
fn settle_in(tab: BrowserTab) {
  tab.set_frame_rate(10)
  wait(200ms)
}

// The count that the panel shows for one kind.
pub fn shown(tab: BrowserTab, kind: Kind) -> Int {
  tab.texts(css("#counts b"))[Int(kind)].to_int() else panic("a count is a number")
}

// The camera for the whole floor, or for a close-up of the tray where it starts.
pub fn camera_of(tab: BrowserTab, is_close: Bool = false) -> Camera {
  stage = tab.bounding_box(floor())
  pixels = xy(stage.width, stage.height)
  if is_close { close_up(pixels, home.x) } else { whole_floor(pixels) }
}

pub fn on_screen(tab: BrowserTab, point: Vector, is_close: Bool = false) -> Vector {
  camera_of(tab, is_close: is_close).to_screen(point)
}

// Where the part of the world between these corners is in the window.
pub fn box_on_screen(
  tab: BrowserTab,
  top_left: Vector,
  bottom_right: Vector,
  is_close: Bool,
) -> BoundingBox {
  (stage, seen_by) = (tab.bounding_box(floor()), camera_of(tab, is_close: is_close))
  corner = seen_by.to_screen(top_left)
  size = seen_by.to_screen(bottom_right) - corner
  BoundingBox { x: stage.x + corner.x, y: stage.y + corner.y, width: size.x, height: size.y }
}

pub fn window_box(width: Int, height: Int) -> BoundingBox {
  BoundingBox { x: 0.0, y: 0.0, width: F64(width), height: F64(height) }
}

pub fn is_inside(box: BoundingBox, outer: BoundingBox) -> Bool {
  outer.x <= box.x
    and outer.y <= box.y
    and box.x + box.width <= outer.x + outer.width
    and box.y + box.height <= outer.y + outer.height
}

// The colors of whatever solid is drawn along a level line, which starts at a point of the world.
pub fn colors_along(
  tab: BrowserTab,
  from: Vector,
  pixels: Int,
  is_close: Bool = false,
) -> List<TestColor> {
  start = on_screen(tab, from, is_close: is_close)
  colors = List.filled_by(pixels / 2, i => tab.color_at(floor(), start.x + 2.0 * F64(i), start.y))
  colors.filter(color => color.a > 240)
}

// Only a plump kernel is this golden.
pub fn is_golden(color: TestColor) -> Bool { color.r > 220 and color.b < 90 }

// Whether something solid is drawn over the scenery, at this point of the world.
pub fn is_drawn(tab: BrowserTab, point: Vector) -> Bool {
  pixel = on_screen(tab, point)
  tab.color_at(floor(), pixel.x, pixel.y).a > 200
}

// Moves the pointer to a point of the world.
pub fn point(tab: BrowserTab, x: F64, y: F64) {
  pixel = on_screen(tab, xy(x, y))
  tab.point_at(floor(), pixel.x, pixel.y)
}

// The browser's name for the cursor over the picture.
pub fn cursor_of(tab: BrowserTab) -> Text {
  class = tab.attribute(floor(), "class") else ""
  class.strip_prefix("cursor-") else panic("the picture always names its cursor")
}

// The rows of Count, whose columns are the tray, the air or scoop, the ground, the baskets, the
// sack, the total, and the total at the start.
pub fn counted(tab: BrowserTab) -> List<Text> {
  tab.click("Count")
  rows = tab.texts(css("tbody tr"))
  tab.click("Close")
  rows
}

// The seven figures in one of those rows.
pub fn figures_in(row: Str) -> List<Int> { row.words().list().filter_map(word => word.to_int()) }

pub fn expect_new_harvest(tab: BrowserTab) {
  expect tab.texts(css("#lot, #purity, #fraction, #sack b"))
    == ["Good wheat", "56.6% pure", "360 kernels in 635 pieces", "Empty"]
  expect tab.count(css(".playing, .waiting, #verdict, #fan li")) == 0
  expect counted(tab) == [
    "Kernels 360 0 0 480 0 840 840",
    "Coated kernels 40 0 0 120 0 160 160",
    "Husks 170 0 0 300 0 470 470",
    "Grit 60 0 0 170 0 230 230",
    "Stones 5 0 0 10 0 15 15",
  ]
}

pub fn tap(tab: BrowserTab, x: F64, y: F64) {
  point(tab, x, y)
  tab.pointer_down()
  tab.pointer_up()
}

// Does what the coach says, about the breeze too, and waits for its next advice.
pub fn follow_coach(tab: BrowserTab) {
  loop {
    breeze = tab.value("Breeze").to_int() else panic("the breeze is a number")
    if tab.has_text(css("#coach"), "Turn up the breeze") {
      tab.type("Breeze", "{breeze + 1}")
    } else if tab.has_text(css("#coach"), "Turn the breeze down") {
      tab.type("Breeze", "{breeze - 1}")
    } else {
      break
    }
  }

  tab.click(css(".advised"))
  wait(2s)
  wait_for_rest(tab)
}

pub fn toss(tab: BrowserTab) {
  tab.click("Toss")
  wait(2s)
  wait_for_rest(tab)
}

pub fn wait_for_rest(tab: BrowserTab) {
  expect becomes_true(20s, () => {
    tab.count(css(".playing")) == 0 and tab.count(css(".advised, #verdict")) > 0
  })
}

pub fn follow_coach_to(tab: BrowserTab, chore: Str) {
  var presses = 0
  while tab.name_of(css(".advised")) != chore {
    expect tab.count(css("#verdict")) == 0 and presses < 25
    follow_coach(tab)
    presses += 1
  }
}
