import test_tabs { BrowserTab, css, wait }
import ./visiting { floor, open_page }

with test_tabs

fn open_phone_on_a_fan() -> BrowserTab {
  tab = open_page()
  tab.resize(390, 800)
  tab.click("Toss")
  tab.click("Toss")
  wait(9s)
  tab
}

// Whether the scoop or a piece is drawn under any mark or label.
fn is_anything_crossed(tab: BrowserTab) -> Bool {
  tab.bounding_boxes(css("#fan i, #fan span")).any(box => {
    List.filled_by(box.width.to_int_clamped(0, 2000) / 2, step => step).any(step => {
      tab.color_at(floor(), box.x + 2.0 * F64(step), box.y + 1.0).a > 100
    })
  })
}

test "on a phone that's on its side, no mark or label crosses the scoop or a piece" {
  set_time_limit(240s)
  tab = open_phone_on_a_fan()
  tab.click("Jiggle")
  wait(4s)
  tab.resize(844, 390)
  wait(200ms)
  expect tab.count(css("#fan i")) >= 2 and not is_anything_crossed(tab)
}
