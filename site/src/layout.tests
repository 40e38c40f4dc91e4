// What lies over the picture has to keep clear of it, and of each other, in a window of any size.
import test_tabs { BoundingBox, BrowserTab, css, wait }
import ./picture/camera { Camera }
import ./picture/tools { mitt_reach }
import ./rules/mitt { peg }
import ./rules/playing { do_chore, tray_of }
import ./rules/snapshot { Snapshot }
import ./rules/tray { home }
import ./rules/vector { xy }
import ./visiting { camera_of, floor, is_inside, open_window, shown, wait_for_rest, window_box }

with test_tabs

const question = "Start a new harvest?"

test "on a small sideways phone, a finger on the mitt takes the mitt" {
  set_time_limit(240s)
  (width, height) = each((568, 320), (667, 331))
  is_close = each(true, false)
  tab = open_window(width, height, has_touch_screen: true)
  if tab.attribute("Close up", "aria-pressed") != "{is_close}" { tab.tap("Close up") }
  tab.tap("Toss")
  wait_for_rest(tab)
  seen_by = camera_of(tab, is_close: is_close)
  mitt = seen_by.to_screen(peg)
  tab.finger_down(floor(), mitt.x, mitt.y)
  tab.finger_up()
  wait(500ms)
  expect not tab.is_visible(question)

  tab.finger_down(floor(), mitt.x, mitt.y)
  for stroke in 0..8 {
    spot = seen_by.to_screen(home + xy(if stroke % 2 == 0 { -100.0 } else { 100.0 }, 40.0))
    tab.finger_move(floor(), spot.x, spot.y)
    wait(300ms)
  }

  tab.finger_up()
  expect shown(tab, :coated) < 40 and shown(tab, :kernel) > 360
  tab.tap("New harvest")
  expect tab.is_visible(question)
}

// The smallest windows, common ones, and both sides of each size at which the styles change.
const widths = [320, 390, 559, 560, 568, 640, 641, 667, 744, 820, 821, 900, 901, 1024, 1241, 1600]
const heights = [320, 340, 341, 375, 430, 520, 521, 568, 720, 1100]

// The windows that `fits` is false of.
fn misfits(tab: BrowserTab, fits: fn(BoundingBox) -> Bool) -> Text {
  var found = ""
  for width in widths {
    for height in heights {
      if max(width, height) < 568 { continue }
      tab.resize(width, height)
      wait(100ms)
      if not fits(window_box(width, height)) { found.add("{width}x{height} ") }
    }
  }

  found
}

// The mitt with its loop. A browser gives a button a touch that's up to 16 pixels off, so the
// leather, which reaches 46 each way, needs that much around it.
fn room_for_mitt(seen_by: Camera) -> BoundingBox {
  middle = seen_by.to_screen(peg)
  reach = max(mitt_reach.x * seen_by.scale, 46.0 * seen_by.scale + 16.0)
  BoundingBox { x: middle.x - reach, y: middle.y - reach, width: 2.0 * reach, height: 2.0 * reach }
}

test "in any window, the buttons are on the screen, at full size, and clear of the mitt" {
  set_time_limit(10m)
  tab = open_window(568, 320, has_touch_screen: true)
  wrong = misfits(tab, screen => {
    mitts = [true, false].map(is_close => room_for_mitt(camera_of(tab, is_close: is_close)))
    tab.bounding_boxes(css("button")).all(button => {
      is_inside(button, screen)
        and min(button.width, button.height) >= 36.0
        and not mitts.any(mitt => mitt.overlaps(button))
    })
  })

  expect wrong == ""
}

test "in any window, either verdict is on the screen, and clear of everything else on it" {
  set_time_limit(10m)
  (husks, heading) = each((0, "Not a kernel lost"[..]), (1, "The harvest is in"))
  var world = tray_of(1, [(:kernel, 1000), (:husk, husks)])
  do_chore(edit world, :bag)
  kept = Snapshot { world, breeze: 5, has_begun: true }.written()
  tab = open_window(568, 320, has_touch_screen: true, kept: kept)
  expect tab.texts(css("#verdict h2")) == [heading]
  wrong = misfits(tab, screen => {
    verdict = tab.bounding_box(css("#verdict"))
    is_inside(verdict, screen)
      and not tab.overflows_horizontally(css("#verdict"))
      and not tab.bounding_boxes(css("section, h1, button, #fan")).any(box => box.overlaps(verdict))
  })

  expect wrong == ""
}
