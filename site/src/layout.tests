// What lies over the picture has to keep clear of it, and of each other, in a window of any size.
import test_tabs { BoundingBox, BrowserTab, css, wait }
import ./picture/camera { Camera }
import ./picture/tools { mitt_reach }
import ./rules/mitt { peg }
import ./rules/playing { do_chore, tray_of }
import ./rules/snapshot { Snapshot }
import ./rules/tray { home, rim }
import ./rules/vector { xy }
import ./visiting {
  box_on_screen, camera_of, floor, is_inside, open_page, open_window, shown, wait_for_rest,
  window_box,
}

with test_tabs

// The smallest windows, common ones, and both sides of most sizes at which the styles change.
fn windows() -> List<(Int, Int)> {
  widths = [
    320, 390, 480, 559, 560, 568, 640, 641, 667, 740, 744, 820, 821, 900, 901, 1024, 1241, 1280,
    1600,
  ]
  heights = [320, 340, 341, 375, 430, 520, 521, 568, 720, 800, 1100]
  phones = [(390, 760), (844, 390), (932, 430)]
  tablets = [(641, 900), (700, 800), (744, 1133), (768, 1024), (820, 1180)]
  widths.flat_map(width => heights.map(height => (width, height))) + phones + tablets
}

// The windows that `fits` is false of. The page is made for those whose longer side is at least
// 568, so it leaves out the others unless it's told not to.
fn misfits(tab: BrowserTab, fits: fn(BoundingBox) -> Bool, least_side: Int = 568) -> Text {
  var found = ""
  for (width, height) in windows() {
    if max(width, height) < least_side { continue }
    tab.resize(width, height)
    wait(100ms)
    if not fits(window_box(width, height)) { found.add("{width}x{height} ") }
  }

  found
}

fn is_clear_of(tab: BrowserTab, box: BoundingBox, others: Text) -> Bool {
  not tab.bounding_boxes(others).any(other => other.overlaps(box))
}

// The sack has all 1,000 kernels, so its figures are at their longest.
fn finished_harvest(husks: Size) -> Text {
  var world = tray_of(1, [(:kernel, 1000), (:husk, husks)])
  do_chore(edit world, :bag)
  Snapshot { world, breeze: 5, has_begun: true }.written()
}

test "in any window, the panel covers neither the title, the buttons nor the heap" {
  set_time_limit(10m)
  tab = open_page()
  wrong = misfits(tab, _ => {
    is_close = tab.attribute("Close up", "aria-pressed") == "true"
    heap = box_on_screen(tab, home + xy(-rim.x, rim.y), home + xy(rim.x, 0.0), is_close)
    panel = tab.bounding_box(css("section"))
    is_clear_of(tab, panel, css("h1, .toolbar"))
      and not panel.overlaps(heap)
      and not tab.overflows_horizontally(css("html"))
  }, least_side: 0)

  expect wrong == ""
}

pub fn is_all_on_screen(tab: BrowserTab, screen: BoundingBox) -> Bool {
  boxes = tab.bounding_boxes(css(".chores button, #lot, #sack, #purity, .breeze"))
  boxes.size == 11
    and boxes.all(box => is_inside(box, screen))
    and not tab.overflows_horizontally(css("html"))
}

// The lot's name shares a row with the sack's figures, and no button's word may be cut off.
fn do_words_fit(tab: BrowserTab) -> Bool {
  buttons = tab.bounding_boxes(css(".chores button"))
  for index, word in tab.bounding_boxes(css(".chores button > span:not(.waiting)")) {
    button = buttons[index]
    if not is_inside(word, button) or min(button.width, button.height) < 36.0 { return false }
  }

  is_clear_of(tab, tab.bounding_box(css("#lot")), css("#sack"))
}

test "in any window, the figures and the chores are on the screen, and their words fit" {
  set_time_limit(10m)
  tab = open_window(568, 320, kept: finished_harvest(0))
  expect tab.texts(css("#lot, #sack b")) == ["Thin grain", "1,000 kernels, 100.0% pure"]
  expect misfits(tab, screen => is_all_on_screen(tab, screen) and do_words_fit(tab)) == ""
}

test "in any window, either verdict is on the screen, and clear of everything else on it" {
  set_time_limit(10m)

  // A touch screen has the larger buttons.
  (husks, heading, has_touch_screen) = each(
    (0, "Not a kernel lost"[..], false),
    (0, "Not a kernel lost", true),
    (1, "The harvest is in", true),
  )

  tab = open_window(568, 320, has_touch_screen: has_touch_screen, kept: finished_harvest(husks))
  expect tab.texts(css("#verdict h2")) == [heading]
  wrong = misfits(tab, screen => {
    verdict = tab.bounding_box(css("#verdict"))
    is_inside(verdict, screen)
      and not tab.overflows_horizontally(css("#verdict"))
      and is_clear_of(tab, verdict, css("section, h1, button, #fan"))
  })

  expect wrong == ""
}

// The mitt with its loop. A browser gives a button a touch that's up to 16 pixels off, so the
// leather, which reaches 46 each way, needs that much around it.
fn room_for_mitt(seen_by: Camera) -> BoundingBox {
  middle = seen_by.to_screen(peg)
  reach = max(mitt_reach.x * seen_by.scale, 46.0 * seen_by.scale + 16.0)
  BoundingBox { x: middle.x - reach, y: middle.y - reach, width: 2.0 * reach, height: 2.0 * reach }
}

test "in any window, the buttons are on the screen, at full size, and clear of the mitt" {
  set_time_limit(10m)
  tab = open_window(568, 320, has_touch_screen: true)
  wrong = misfits(tab, screen => {
    mitts = [true, false].map(is_close => room_for_mitt(camera_of(tab, is_close: is_close)))
    tab.bounding_boxes(css("button")).all(button => {
      is_inside(button, screen)
        and min(button.width, button.height) >= 36.0
        and not mitts.any(mitt => mitt.overlaps(button))
    })
  })

  expect wrong == ""
}

const question = "Start a new harvest?"

test "on a small sideways phone, a finger on the mitt takes the mitt" {
  set_time_limit(240s)
  (width, height) = each((568, 320), (667, 331))
  is_close = each(true, false)
  tab = open_window(width, height, has_touch_screen: true)
  if tab.attribute("Close up", "aria-pressed") != "{is_close}" { tab.tap("Close up") }
  tab.tap("Toss")
  wait_for_rest(tab)
  seen_by = camera_of(tab, is_close: is_close)
  mitt = seen_by.to_screen(peg)
  tab.finger_down(floor(), mitt.x, mitt.y)
  tab.finger_up()
  wait(500ms)
  expect not tab.is_visible(question)

  tab.finger_down(floor(), mitt.x, mitt.y)
  for stroke in 0..8 {
    spot = seen_by.to_screen(home + xy(if stroke % 2 == 0 { -100.0 } else { 100.0 }, 40.0))
    tab.finger_move(floor(), spot.x, spot.y)
    wait(300ms)
  }

  tab.finger_up()
  expect shown(tab, :coated) < 40 and shown(tab, :kernel) > 360
  tab.tap("New harvest")
  expect tab.is_visible(question)
}
