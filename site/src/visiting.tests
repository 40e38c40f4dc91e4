// Helpers for the page's tests.
import test_tabs { BrowserTab, css, open_tab, wait }
import ./picture/camera { whole_floor }
import ./rules/stock { Kind }
import ./rules/vector { Vector, xy }

pub fn floor() -> Text { css("#floor") }

// The world runs the same at any frame rate, and fewer frames are quicker to test.
pub fn open_page() -> BrowserTab {
  tab = open_tab("/")
  tab.set_frame_rate(10)
  wait(200ms)
  tab
}

// A small window is much quicker to paint. This one still shows the whole floor.
pub fn open_small_page() -> BrowserTab {
  tab = open_page()
  tab.resize(700, 500)
  wait(100ms)
  tab
}

// The count that the panel shows for one kind.
pub fn shown(tab: BrowserTab, kind: Kind) -> Int {
  tab.texts(css("#counts b"))[Int(kind)].to_int() else panic("a count is a number")
}

pub fn on_screen(tab: BrowserTab, point: Vector) -> Vector {
  box = tab.bounding_box(floor())
  whole_floor(xy(box.width, box.height)).to_screen(point)
}

// Whether something solid is drawn over the scenery, at this point of the world.
pub fn is_drawn(tab: BrowserTab, point: Vector) -> Bool {
  pixel = on_screen(tab, point)
  tab.color_at(floor(), pixel.x, pixel.y).a > 200
}

// Moves the pointer to a point of the world.
pub fn point(tab: BrowserTab, x: F64, y: F64) {
  pixel = on_screen(tab, xy(x, y))
  tab.point_at(floor(), pixel.x, pixel.y)
}
