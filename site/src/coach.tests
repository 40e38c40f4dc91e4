import test_tabs { becomes_true, css, wait }
import ./visiting { open_page, shown }

with test_tabs

test "the coach says to toss first, and explains a chore while it plays" {
  set_time_limit(120s)
  tab = open_page()
  expect tab.has_text(css("#coach"), "press Toss") and tab.name_of(css(".advised")) == "Toss"
  tab.click("Jiggle")
  wait(500ms)
  expect tab.has_text(css("#coach"), "stones ride up")
}

test "a chore that has nothing to work on says why, and Pick works after a jiggle" {
  set_time_limit(120s)
  tab = open_page()
  tab.click("Scoop")
  wait(200ms)
  expect tab.is_visible("There's nothing on the ground to scoop.")
  tab.click("Pick")
  wait(200ms)
  expect tab.is_visible("No stone is on top yet. Jiggle to bring them up.")
  tab.click("Jiggle")
  wait(3500ms)
  expect shown(tab, :stone) == 5
  tab.click("Pick")
  expect becomes_true(2s, () => shown(tab, :stone) < 4)
}

test "a new tray asks before it throws work away, and drops the chores that were under way" {
  set_time_limit(120s)
  tab = open_page()
  tab.click("New tray")
  expect not tab.is_visible("Start a new tray?")
  tab.click("Toss")
  wait(1100ms)
  tab.click("Jiggle")
  tab.click("New tray")
  expect tab.is_visible("Start a new tray?")
  tab.click("Cancel")
  expect shown(tab, :kernel) == 0
  tab.click("New tray")
  tab.click("Start over")
  wait(500ms)
  expect tab.texts(css("#fraction")) == ["360 kernels in 635 pieces"]
  expect tab.count(css(".playing")) == 0
}
