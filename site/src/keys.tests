import test_tabs { css, wait }
import ./visiting { open_page }

with test_tabs

test "each key does its own chore" {
  (key, name) = each(("t", "Toss"), ("j", "Jiggle"), ("r", "Rub"))
  tab = open_page()
  tab.press(key)
  wait(200ms)
  expect tab.name_of(css(".playing")) == name
}

test "the keys wait while About is open" {
  tab = open_page()
  tab.click("About")
  tab.press("t")
  wait(200ms)
  expect tab.count(css(".playing")) == 0
  tab.press("escape")
  tab.press("p")
  wait(200ms)
  tab.press("s")
  wait(200ms)
  expect tab.is_visible("No stone is on top yet. Jiggle to bring them up.")
  expect tab.is_visible("There's nothing on the ground to scoop.")
}
