// Helpers for the page's tests.
import test_tabs { BrowserTab, becomes_true, css, open_tab, wait }
import ./picture/camera { whole_floor }
import ./rules/stock { Kind }
import ./rules/vector { Vector, xy }

pub fn floor() -> Text { css("#floor") }

// The world runs the same at any frame rate, and fewer frames are quicker to test.
pub fn open_page() -> BrowserTab {
  tab = open_tab("/")
  tab.set_frame_rate(10)
  wait(200ms)
  tab
}

// A small window is much quicker to paint. This one still shows the whole floor.
pub fn open_small_page() -> BrowserTab {
  tab = open_page()
  tab.resize(700, 500)
  wait(100ms)
  tab
}

pub fn reload(tab: BrowserTab) {
  tab.reload()
  tab.set_frame_rate(10)
  wait(200ms)
}

// The count that the panel shows for one kind.
pub fn shown(tab: BrowserTab, kind: Kind) -> Int {
  tab.texts(css("#counts b"))[Int(kind)].to_int() else panic("a count is a number")
}

pub fn on_screen(tab: BrowserTab, point: Vector) -> Vector {
  box = tab.bounding_box(floor())
  whole_floor(xy(box.width, box.height)).to_screen(point)
}

// Whether something solid is drawn over the scenery, at this point of the world.
pub fn is_drawn(tab: BrowserTab, point: Vector) -> Bool {
  pixel = on_screen(tab, point)
  tab.color_at(floor(), pixel.x, pixel.y).a > 200
}

// Moves the pointer to a point of the world.
pub fn point(tab: BrowserTab, x: F64, y: F64) {
  pixel = on_screen(tab, xy(x, y))
  tab.point_at(floor(), pixel.x, pixel.y)
}

// The browser's name for the cursor over the picture.
pub fn cursor_of(tab: BrowserTab) -> Text {
  style = tab.attribute(floor(), "style") else panic("the picture always names its cursor")
  style.replace("cursor:", "").replace(";", "").trim()
}

// The rows of Count, whose columns are the tray, the air or scoop, the ground, the baskets, the
// sack, the total, and the total at the start.
pub fn counted(tab: BrowserTab) -> List<Text> {
  tab.click("Count")
  rows = tab.texts(css("tbody tr"))
  tab.click("Close")
  rows
}

pub fn expect_new_harvest(tab: BrowserTab) {
  expect tab.texts(css("#lot, #purity, #fraction, #sack b"))
    == ["Good wheat", "56.6% pure", "360 kernels in 635 pieces", "Empty"]
  expect tab.count(css(".playing, .waiting, #verdict, #fan li")) == 0
  expect counted(tab) == [
    "Kernels 360 0 0 480 0 840 840",
    "Coated kernels 40 0 0 120 0 160 160",
    "Husks 170 0 0 300 0 470 470",
    "Grit 60 0 0 170 0 230 230",
    "Stones 5 0 0 10 0 15 15",
  ]
}

pub fn tap(tab: BrowserTab, x: F64, y: F64) {
  point(tab, x, y)
  tab.pointer_down()
  tab.pointer_up()
}

// Does what the coach says, about the breeze too, and waits for its next advice.
pub fn follow_coach(tab: BrowserTab) {
  loop {
    breeze = tab.value("Breeze").to_int() else panic("the breeze is a number")
    if tab.has_text(css("#coach"), "Turn up the breeze") {
      tab.type("Breeze", "{breeze + 1}")
    } else if tab.has_text(css("#coach"), "Turn the breeze down") {
      tab.type("Breeze", "{breeze - 1}")
    } else {
      break
    }
  }

  tab.click(css(".advised"))
  wait(2s)
  wait_for_rest(tab)
}

pub fn wait_for_rest(tab: BrowserTab) {
  expect becomes_true(20s, () => {
    tab.count(css(".playing")) == 0 and tab.count(css(".advised, #verdict")) > 0
  })
}

pub fn follow_coach_to(tab: BrowserTab, chore: Str) {
  var presses = 0
  while tab.name_of(css(".advised")) != chore {
    expect tab.count(css("#verdict")) == 0 and presses < 25
    follow_coach(tab)
    presses += 1
  }
}
