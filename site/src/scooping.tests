import test_tabs { BrowserTab, css, wait }
import ./rules/vector { xy }
import ./visiting { floor, is_drawn, on_screen, open_small_page, point, shown }

with test_tabs

// All of the grit lies under the tray, and most of the husks lie downwind.
fn open_on_a_fan() -> BrowserTab {
  tab = open_small_page()
  for _ in 0..2 {
    tab.click("Toss")
    wait(2500ms)
  }

  while shown(tab, :grit) > 0 {
    tab.click("Jiggle")
    wait(3100ms)
  }

  wait(1s)
  tab
}

fn grit_and_husks() -> Text { css("#fan .kind-grit span, #fan .kind-husk span") }

fn husks_on_ground(tab: BrowserTab) -> Int {
  label = tab.texts(css("#fan .kind-husk span"))[0]
  label.cut(' ').0.to_int() else panic("a label starts with a count")
}

test "a scoop that's lifted and carried to the tray brings only what it had" {
  set_time_limit(240s)
  tab = open_on_a_fan()
  (in_tray, fallen) = (shown(tab, :husk), husks_on_ground(tab))
  point(tab, 1000.0, 0.0)
  tab.pointer_down()
  wait(200ms)
  load = fallen - husks_on_ground(tab)
  expect load > 5
  for x in [1000.0, 800.0, 600.0, 400.0] {
    point(tab, x, 320.0)
    wait(200ms)
  }

  wait(1s)
  expect tab.texts(grit_and_husks()) == ["60 grit", "{fallen - load} husks"]
  expect is_drawn(tab, xy(400.0, 315.0)) and shown(tab, :husk) == in_tray

  // The husks are far paler than the hollow of the scoop.
  hollow = on_screen(tab, xy(400.0, 328.0))
  expect [-4.0, -2.0, 0.0, 2.0, 4.0].any(
    dx => tab.color_at(floor(), hollow.x + dx, hollow.y).b > 150
  )
  tab.pointer_up()
  wait(3s)
  expect shown(tab, :husk) == in_tray + load and shown(tab, :grit) == 0
  expect tab.texts(grit_and_husks()) == ["60 grit", "{fallen - load} husks"]
}

test "a scoop that's put down again gathers from there, and leaves what it passed over" {
  set_time_limit(240s)
  tab = open_on_a_fan()
  (fallen, mark) = (husks_on_ground(tab), tab.bounding_box(css("#fan .kind-husk i")))
  point(tab, 1395.0, 0.0)
  tab.pointer_down()
  for (x, y) in [(1395.0, 250.0), (1000.0, 250.0), (600.0, 250.0), (600.0, 0.0), (180.0, 0.0)] {
    wait(200ms)
    point(tab, x, y)
  }

  tab.pointer_up()
  wait(3s)
  expect shown(tab, :grit) == 60 and tab.texts(grit_and_husks()) == ["{fallen} husks"]
  after = tab.bounding_box(css("#fan .kind-husk i"))
  expect (after.x, after.width) == (mark.x, mark.width)
}
