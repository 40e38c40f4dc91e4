import test_tabs { BrowserTab, css, wait }
import ./visiting { open_small_page }

with test_tabs

// The name of the button whose chore is playing.
fn playing(tab: BrowserTab) -> Text? {
  if tab.count(css(".playing")) == 0 { none } else { tab.name_of(css(".playing")) }
}

fn press_in_turn(tab: BrowserTab, names: [Str], gap: Duration) {
  for name in names {
    tab.click(name)
    wait(gap)
  }
}

// A toss takes 2.4 seconds, a jiggle 3 and a rub 3.2.
test "three chores that are pressed within a second play in that order, once each" {
  set_time_limit(120s)
  tab = open_small_page()
  press_in_turn(tab, ["Toss", "Jiggle", "Rub"], 300ms)
  expect playing(tab) == "Toss"
  wait(2s)
  expect playing(tab) == "Jiggle"
  wait(3s)
  expect playing(tab) == "Rub"
  wait(3s)
  expect playing(tab) is none
}
