import test_tabs { css, wait }
import ./visiting { open_page, open_small_page }

with test_tabs

test "each key does its own chore" {
  (key, name) = each(("t", "Toss"), ("j", "Jiggle"), ("r", "Rub"))
  tab = open_page()
  tab.press(key)
  wait(200ms)
  expect tab.name_of(css(".playing")) == name
}

test "the keys wait while About is open" {
  tab = open_page()
  tab.click("About")
  tab.press("t")
  wait(200ms)
  expect tab.count(css(".playing")) == 0
  tab.press("escape")
  tab.press("p")
  wait(200ms)
  tab.press("s")
  wait(200ms)
  expect tab.is_visible("No stone is on top yet. Jiggle to bring them up.")
  expect tab.is_visible("There's nothing on the ground to scoop.")
}

test "holding T down for five seconds plays one toss" {
  set_time_limit(120s)
  tab = open_small_page()
  tab.key_down("t")
  for step in 1..=10 {
    wait(500ms)
    tab.key_repeat("t")
    expect tab.count(css(".playing")) == (if step < 5 { 1 } else { 0 })
  }

  tab.key_up("t")
  wait(200ms)
  expect tab.count(css(".playing, .waiting, .toast")) == 0
}
