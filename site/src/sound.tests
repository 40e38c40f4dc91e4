import test_tabs { wait }
import ./rules/playing { hold }
import ./rules/vector { xy }
import ./visiting { open_page, shown }

test "the heap is silent until it's shaken" {
  var world = World(1)
  expect rustle(world) == 0.0
  hold(edit world, :tray(xy(450.0, 120.0)), 0.15)
  expect 0.05 < rustle(world) <= 1.0
}

test "sound starts off, and the page goes on while it's on" with test_tabs {
  tab = open_page()
  expect tab.attribute("Sound", "aria-pressed") == "false"
  tab.click("Sound")
  tab.click("Toss")
  wait(1100ms)
  expect tab.attribute("Sound", "aria-pressed") == "true" and shown(tab, :kernel) == 0
  tab.click("Sound")
  expect tab.attribute("Sound", "aria-pressed") == "false"
}
