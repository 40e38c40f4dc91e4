import random
import test_tabs { BrowserTab, css, wait }
import ./visiting { open_small_page }

with test_tabs

// The name of the button whose chore is playing.
fn playing(tab: BrowserTab) -> Text? {
  if tab.count(css(".playing")) == 0 { none } else { tab.name_of(css(".playing")) }
}

fn press_in_turn(tab: BrowserTab, names: [Str], gap: Duration) {
  for name in names {
    tab.click(name)
    wait(gap)
  }
}

// A toss takes 2.4 seconds, a jiggle 3 and a rub 3.2.
test "three chores that are pressed within a second play in that order, once each" {
  set_time_limit(120s)
  tab = open_small_page()
  press_in_turn(tab, ["Toss", "Jiggle", "Rub"], 300ms)
  expect playing(tab) == "Toss"
  wait(2s)
  expect playing(tab) == "Jiggle"
  wait(3s)
  expect playing(tab) == "Rub"
  wait(3s)
  expect playing(tab) is none
}

const refusal = "Three chores are already waiting."

// These chores always have something to work on.
table Steady | label: Str | shortcut: Str | milliseconds: Int {
  toss       | "Toss"     | "t"           | 2400
  jiggle     | "Jiggle"   | "j"           | 3000
  rub        | "Rub"      | "r"           | 3200
}

test "of any burst of presses, four play once each and in order, and the rest are refused aloud" {
  set_time_limit(240s)
  (size, seed) = each((3, 1), (4, 2), (5, 3), (6, 4))
  var rng = random.new(seed), elapsed = 0
  burst = List.filled_by(size, _ => Steady.all[rng.below(3)])
  tab = open_small_page()
  for index, chore in burst {
    if rng.chance(0.5) { tab.click(chore.label) } else { tab.press(chore.shortcut) }
    expect tab.is_visible(refusal) == (index >= 4)

    // With no gap, the next press comes within the same frame.
    gap = if seed % 2 == 0 { 0 } else { 100 * rng.below(3) }
    wait(Duration.from_ms(gap))
    elapsed += gap
  }

  // Each is looked for just before it should end.
  var end = 0
  for chore in burst[..min(size, 4)] {
    end += chore.milliseconds
    wait(Duration.from_ms(end - 300 - elapsed))
    elapsed = end - 300
    expect playing(tab) == chore.label
  }

  wait(600ms)
  expect playing(tab) is none
}
