import test_tabs { css, wait }
import ./visiting { open_page, open_small_page, point }

with test_tabs

test "each key does its own chore" {
  (key, name) = each(("t", "Toss"), ("j", "Jiggle"), ("r", "Rub"))
  tab = open_page()
  tab.press(key)
  wait(200ms)
  expect tab.name_of(css(".playing")) == name
}

test "the keys wait while About is open" {
  tab = open_page()
  tab.click("About")
  tab.press("t")
  wait(200ms)
  expect tab.count(css(".playing")) == 0
  tab.press("escape")
  tab.press("p")
  wait(200ms)
  tab.press("s")
  wait(200ms)
  expect tab.is_visible("No stone is on top yet. Jiggle to bring them up.")
  expect tab.is_visible("There's nothing on the ground to scoop.")
}

test "holding T down for five seconds plays one toss" {
  set_time_limit(120s)
  tab = open_small_page()
  tab.key_down("t")
  for step in 1..=10 {
    wait(500ms)
    tab.key_repeat("t")
    expect tab.count(css(".playing")) == (if step < 5 { 1 } else { 0 })
  }

  tab.key_up("t")
  wait(200ms)
  expect tab.count(css(".playing, .waiting, .toast")) == 0
}

test "any key that asks for a chore counts once, however long it's held" {
  set_time_limit(120s)
  tab = open_small_page()
  for command in commands {
    for key in [command.keys[..], "enter", "space"] {
      // While the tray is held, every press waits where it can be counted.
      point(tab, 400.0, 150.0)
      tab.pointer_down()
      tab.focus(command.label)
      tab.key_down(key)
      for _ in 0..3 { tab.key_repeat(key) }
      tab.key_up(key)
      expect (key, tab.texts(css("#waiting")).join("")) == (key, "Waiting: {command.label}")
      tab.pointer_up()
    }
  }
}

test "a held arrow key still slides the breeze along" {
  tab = open_page()
  tab.focus("Breeze")
  tab.key_down("right")
  tab.key_repeat("right")
  expect tab.value("Breeze") == "7"
}
