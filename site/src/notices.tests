import random
import test_tabs { BrowserTab, becomes_true, css, wait }
import ./picture/woven_tray
import ./rules/tray { home }
import ./rules/vector { xy }
import ./visiting { box_on_screen, open_page, open_small_page, open_window, shown }

with test_tabs

const buried = "No stone is on top yet. Jiggle to bring them up."
const bare = "There's nothing on the ground to scoop."
const refusal = "Three chores are already waiting."

// Whether any notice lies over the tray or its handles, in a close-up.
fn is_tray_covered(tab: BrowserTab) -> Bool {
  reach = woven_tray.reach
  tray = box_on_screen(tab, home + xy(-reach.x, reach.y), home + xy(reach.x, -14.0), true)
  tab.bounding_boxes(css(".toast")).any(box => box.overlaps(tray))
}

test "five presses of Pick on a phone bring one notice, which leaves the tray in view" {
  set_time_limit(120s)
  tab = open_window(390, 800)
  for _ in 0..5 {
    tab.click("Pick")
    wait(200ms)
  }

  expect tab.texts(css(".toast")) == ["{buried} ×"] and tab.texts(css(".toast button")) == ["×"]
  expect not is_tray_covered(tab)
}

fn copies(tab: BrowserTab, notice: Str) -> Int {
  tab.texts(css(".toast")).count(text => text.contains(notice))
}

test "whatever has been shown, held or dismissed, a press is answered by one copy of its notice" {
  set_time_limit(240s)
  var rng = random.new(each(1, 2))
  tab = open_small_page()
  for _ in 0..12 {
    (key, notice) = if rng.chance(0.5) { ("p"[..], buried[..]) } else { ("s", bare) }
    for _ in 0..=rng.below(2) { tab.press(key) }
    wait(100ms)
    expect copies(tab, notice) == 1 and copies(tab, buried) <= 1 and copies(tab, bare) <= 1

    // A notice stays for as long as the pointer is on it.
    match rng.below(6) {
      0 => tab.click(css(".toast:last-child [aria-label=Dismiss]"))
      1 => tab.hover(css(".toast:last-child"))
      2 => tab.hover("Toss")
      3 => wait(3s)
      else => {}
    }
  }
}

test "a notice that's asked for again gets its full five seconds" {
  set_time_limit(120s)
  tab = open_small_page()
  tab.press("p")
  wait(4500ms)
  tab.press("p")
  wait(4500ms)
  expect copies(tab, buried) == 1
  wait(1s)
  expect copies(tab, buried) == 0
}

test "on an upright phone, three different notices all show, once each and clear of the tray" {
  set_time_limit(120s)
  (width, height) = each((360, 740), (390, 800), (430, 900))
  tab = open_window(width, height)
  for key in ["p", "s", "r", "r", "r", "r", "r", "r"] { tab.press(key) }
  wait(500ms)
  expect [copies(tab, buried), copies(tab, bare), copies(tab, refusal)] == [1, 1, 1]
  expect not is_tray_covered(tab)
}

test "two waiting chores that give the same notice at the same moment show it once" {
  set_time_limit(120s)
  tab = open_small_page()
  for key in ["r", "s", "s"] { tab.press(key) }
  wait(3500ms)
  expect tab.texts(css(".toast")) == ["{bare} ×"]
}

test "a chore that has nothing to work on says why, and Pick works after a jiggle" {
  set_time_limit(120s)
  tab = open_page()
  tab.click("Scoop")
  wait(200ms)
  expect tab.is_visible("There's nothing on the ground to scoop.")
  tab.click("Pick")
  wait(200ms)
  expect tab.is_visible("No stone is on top yet. Jiggle to bring them up.")
  tab.click("Jiggle")
  wait(3500ms)
  expect shown(tab, :stone) == 5
  tab.click("Pick")
  expect becomes_true(2s, () => shown(tab, :stone) < 4)
}
