import test_tabs { becomes_true, css, wait }
import ./visiting {
  expect_new_harvest, follow_coach, follow_coach_to, open_page, open_small_page, point,
}

with test_tabs

test "the coach says to toss first, and explains a chore while it plays" {
  set_time_limit(120s)
  tab = open_page()
  expect tab.has_text(css("#coach"), "press Toss") and tab.name_of(css(".advised")) == "Toss"
  tab.type("Breeze", "0")
  expect tab.has_text(css("#coach"), "Turn up the breeze")
  tab.click("Jiggle")
  wait(500ms)
  expect tab.has_text(css("#coach"), "stones ride up")
}

test "pressing whichever button is lit ends with all the grain in the sack, clean" {
  set_time_limit(15m)
  tab = open_small_page()
  follow_coach_to(tab, "Bag")
  expect tab.texts(css("#purity, #fraction")) == ["100.0% pure", "400 kernels in 400 pieces"]
  expect tab.texts(css("#fan span")) == ["5 stones", "60 grit", "210 husks"]
  tab.click("Pick")
  wait(200ms)
  expect tab.is_visible("There are no stones in the tray.")
  expect tab.texts(css("#fraction")) == ["400 kernels in 400 pieces"]
  for _ in 0..2 {
    follow_coach_to(tab, "Fill")
    follow_coach(tab)
  }

  expect tab.texts(css("#lot")) == ["Thin grain"] and tab.name_of(css(".advised")) == "Toss"
  expect tab.texts(css("#fraction")) == ["300 kernels in 520 pieces"]
  for breeze in 0..=10 {
    tab.type("Breeze", "{breeze}")
    advice = match breeze {
      0..=2 => "Turn up the breeze for the husks, but keep it at 4 or less for the thin grain."
      3 | 4 => "Keep the breeze at 4 or less for thin grain. Flick the tray upward, or press Toss."
      else => "Thin grain would blow away. Turn the breeze down to 4 or less, and then toss."
    }

    expect tab.texts(css("#coach")) == [advice]
  }

  follow_coach_to(tab, "Bag")
  follow_coach(tab)
  expect tab.texts(css("#verdict > *"))
    == ["Not a kernel lost", "1,000 of 1,000 kernels, 100.0% pure"]
  expect tab.texts(css("#fan span")) == ["15 stones", "230 grit", "630 husks"]
  expect tab.texts(css("#coach"))
    == ["All the grain is in the sack. Start a new harvest to go again."]
  expect tab.count(css(".advised, .playing")) == 0
  tab.click("New harvest")
  expect not tab.is_visible("Start a new harvest?") and tab.value("Breeze") == "5"
  expect_new_harvest(tab)
}

test "a tray that's carried to the sheltered end is told to come back" {
  set_time_limit(120s)
  tab = open_page()
  point(tab, 400.0, 150.0)
  tab.pointer_down()
  point(tab, 1000.0, 150.0)
  expect becomes_true(10s, () => tab.has_text(css("#coach"), "Carry the tray back"))
}

test "in a breeze that's too faint to finish with, the coach says to turn it up" {
  tab = open_page()
  tab.type("Breeze", "0")
  expect tab.texts(css("#coach"))
    == ["Husks fall straight back in still air. Turn up the breeze, and then toss."]
  for breeze in [1, 2] {
    tab.type("Breeze", "{breeze}")
    expect tab.texts(css("#coach"))
      == ["Most husks would fall back in the tray. Turn up the breeze, and then toss."]
  }

  tab.type("Breeze", "3")
  expect tab.has_text(css("#coach"), "press Toss")
}

test "while grain that was flicked up by hand is in the air, the coach says to stay under it" {
  set_time_limit(120s)
  tab = open_small_page()
  point(tab, 400.0, 150.0)
  tab.pointer_down()
  point(tab, 400.0, 290.0)
  expect becomes_true(2s, () => tab.texts(css("#purity")) == ["Empty"])
  while tab.texts(css("#purity")) == ["Empty"] {
    expect tab.texts(css("#coach"))
      == ["Flick up to toss and shake sideways to jiggle. Keep the tray under the grain."]
    wait(100ms)
  }
}
