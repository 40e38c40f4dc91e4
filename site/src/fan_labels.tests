import test_tabs { BrowserTab, css, role, wait }
import ./picture/tools { scoop_reach }
import ./rules/scoop { resting_place }
import ./visiting { floor, on_screen, open_page, open_small_page, open_window, point, shown }

with test_tabs

test "the fan's marks count what has left the tray, with grit under it and husks downwind" {
  set_time_limit(120s)
  tab = open_page()
  expect tab.count(css("#fan li")) == 0
  tab.click("Jiggle")
  wait(1s)
  tab.click("Toss")
  wait(8s)
  (grit, husks) = (60 - shown(tab, :grit), 170 - shown(tab, :husk))
  expect tab.texts(css("#fan .kind-grit span, #fan .kind-husk span"))
    == ["{grit} grit", "{husks} husks"]

  far_rim = on_screen(tab, xy(640.0, 0.0)).x
  grit_mark = tab.bounding_box(css("#fan .kind-grit i"))
  expect grit_mark.x + grit_mark.width < far_rim < tab.bounding_box(css("#fan .kind-husk i")).x
}

fn open_phone_on_a_fan() -> BrowserTab {
  tab = open_window(390, 800)
  tab.click("Toss")
  tab.click("Toss")
  wait(9s)
  tab
}

// Whether the scoop or a piece is drawn under any mark or label.
fn is_anything_crossed(tab: BrowserTab) -> Bool {
  tab.bounding_boxes(css("#fan i, #fan span")).any(box => {
    List.filled_by(box.width.to_int_clamped(0, 2000) / 2, step => step).any(step => {
      tab.color_at(floor(), box.x + 2.0 * F64(step), box.y + 1.0).a > 100
    })
  })
}

test "on a phone that's on its side, no mark or label crosses the scoop or a piece" {
  set_time_limit(240s)
  tab = open_phone_on_a_fan()
  tab.click("Jiggle")
  wait(4s)
  tab.resize(844, 390)
  wait(200ms)
  expect tab.count(css("#fan i")) >= 2 and not is_anything_crossed(tab)
}

test "on an upright phone, tapping the husks' arrow brings the fan into the picture" {
  set_time_limit(240s)
  tab = open_phone_on_a_fan()
  label = css("#fan .kind-husk span")
  fallen = "{170 - shown(tab, :husk)} husks"
  expect tab.texts(label) == ["{fallen} →"]
  tab.tap(role(:button, "{fallen} →"))
  wait(200ms)
  expect tab.attribute("Close up", "aria-pressed") == "false"
  expect tab.texts(label) == [fallen] and tab.count(css("#fan button")) == 0
  mark = tab.bounding_box(css("#fan .kind-husk i"))
  expect 0.0 < mark.x < mark.x + mark.width < 390.0
}

// Throws the heap up and takes the tray away, so that there's a mark for every kind.
fn open_on_a_spill() -> BrowserTab {
  tab = open_small_page()
  point(tab, 400.0, 150.0)
  tab.pointer_down()
  point(tab, 400.0, 350.0)
  wait(600ms)
  point(tab, 1140.0, 75.0)
  wait(4s)
  tab.pointer_up()
  expect tab.count(css("#fan li")) == 5
  tab
}

// A piece veers by at most 85, and the largest stone is drawn out to 14 from its middle.
const nearest_piece = -99.0

test "in a window of any shape, the whole floor's marks lie in front of anywhere a piece can land" {
  set_time_limit(240s)
  tab = open_on_a_spill()
  tab.double_click("Close up")
  for width in [320, 390, 568, 667, 844, 1280, 1920] {
    for height in [320, 390, 521, 800, 1080] {
      tab.resize(width, height)
      wait(100ms)
      expect tab.attribute("Close up", "aria-pressed") == "false"
      front = on_screen(tab, xy(0.0, min(nearest_piece, resting_place.y - scoop_reach.y))).y
      top = tab.bounding_box(floor()).y + front
      crossing = tab.bounding_boxes(css("#fan i, #fan span")).count(box => box.y < top)
      expect (width, height, crossing) == (width, height, 0)
    }
  }
}

test "every label with an arrow, and no other, is a button that turns Close up off" {
  set_time_limit(240s)
  tab = open_on_a_spill()
  tab.click("Close up")
  for (width, height) in [(320, 640), (390, 800), (600, 700)] {
    tab.resize(width, height)
    wait(200ms)
    arrows =
      tab.texts(css("#fan span")).filter(text => text.starts_with("←") or text.ends_with("→"))
    expect arrows.size >= 3 and tab.texts(css("#fan button")) == arrows

    // Each is large enough to tap, and wholly on the screen.
    boxes = tab.bounding_boxes(css("#fan button"))
    for box in boxes {
      expect box.height >= 24.0 and box.x >= 0.0 and box.x + box.width <= F64(width)
      expect tab.bounding_boxes(css("#fan span")).count(other => other.overlaps(box)) == 1
    }

    for index, arrow in arrows {
      match index % 3 {
        0 => tab.tap(arrow)
        1 => tab.press_in(arrow, "enter")
        else => tab.press_in(arrow, "space")
      }

      expect tab.attribute("Close up", "aria-pressed") == "false"
      expect tab.count(css("#fan button")) == 0
      tab.click("Close up")
    }
  }
}
