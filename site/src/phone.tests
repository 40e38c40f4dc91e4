import test_tabs { BrowserTab, css, wait }
import ./layout { is_all_on_screen }
import ./ledger { expect_count_to_fit }
import ./picture/camera { close_up }
import ./rules/playing { carry, tray_of }
import ./rules/pour { mouth_half_width }
import ./rules/tray { home }
import ./rules/vector { Vector, xy }
import ./visiting {
  colors_along, expect_new_harvest, follow_coach_to, is_golden, open_window, wait_for_rest,
  window_box,
}

// Whether golden grain is drawn in a level band of the close-up. One line would cross only a few
// pieces of a stream, and most of the sweepings aren't kernels.
fn shows_grain(tab: BrowserTab, from: Vector, pixels: Int) -> Bool {
  [-12.0, -6.0, 0.0, 6.0, 12.0].any(rise => {
    colors_along(tab, from + xy(0.0, rise), pixels, is_close: true).any(is_golden)
  })
}

test "a whole harvest can be got in on a phone, with both pours in the close-up" with test_tabs {
  set_time_limit(15m)
  tab = open_window(390, 800)
  for lot in ["Good wheat", "Sweepings", "Thin grain"] {
    follow_coach_to(tab, "Bag")
    expect tab.texts(css("#lot")) == [lot] and tab.attribute("Close up", "aria-pressed") == "true"
    expect not shows_grain(tab, xy(160.0, 103.0), 30)
    tab.click("Bag")
    wait(1500ms)
    if lot != "Thin grain" { expect shows_grain(tab, xy(160.0, 103.0), 30) }
    expect is_all_on_screen(tab, window_box(390, 800))
    wait_for_rest(tab)
    if lot == "Thin grain" { break }
    expect not shows_grain(tab, xy(280.0, 195.0), 140)
    tab.click("Fill")
    wait(1500ms)
    if lot == "Good wheat" { expect shows_grain(tab, xy(280.0, 195.0), 140) }
    wait_for_rest(tab)
  }

  expect tab.texts(css("#verdict > *, #sack b"))
    == ["1,000 kernels, 100.0% pure", "Not a kernel lost", "1,000 of 1,000 kernels, 100.0% pure"]

  // Count's figures are now at their longest.
  expect_count_to_fit(tab, 320, 568)
  expect_count_to_fit(tab, 390, 800)
  tab.resize(700, 500)
  tab.click("New harvest")
  expect_new_harvest(tab)
}

// The close-up lets the tray get 90 from its middle.
test "wherever the tray is, all that's poured is in the close-up, upright or sideways" {
  set_time_limit(120s)
  x = each(260.0, 1140.0)
  var world = tray_of(1, [(:kernel, 400)], waiting: [:sweepings])
  carry(edit world, x)
  cameras = [xy(390.0, 650.0), xy(844.0, 286.0)].flat_map(size => {
    [-90.0, 90.0].map(lag => close_up(size, x + lag))
  })

  for is_bagging in [true, false] {
    if is_bagging { world.begin_bagging() } else { world.begin_filling() }
    while world.pour is some(pour) {
      var seen =
        world.bodies.filter(body => body.place is :tray | :stream).map(body => body.position)
      if 0.7 < pour.seconds < 2.8 {
        pose = pour.vessel.pose(pour, world.tray)
        for side in [-mouth_half_width, mouth_half_width] {
          seen.extend(
            [xy(side, 0.0), xy(side, -pour.vessel.depth)].map(spot => pose.point_at(spot))
          )
        }
      }

      for camera in cameras {
        pixels = seen.map(spot => camera.to_screen(spot))
        expect pixels.all(at => 0.0 < at.x < camera.size.x and 0.0 < at.y < camera.size.y)
      }

      world.tick(:nothing, 10)
    }
  }
}
