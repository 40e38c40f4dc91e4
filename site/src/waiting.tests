import random
import test_tabs { BrowserTab, css, wait }
import ./visiting { open_page, open_small_page, point, shown }

with test_tabs

const refusal = "Three chores are already waiting."

// The name of the button whose chore is playing.
fn playing(tab: BrowserTab) -> Text? {
  if tab.count(css(".playing")) == 0 { none } else { tab.name_of(css(".playing")) }
}

// What each button says about waiting, to the eye and to a screen reader alike.
fn waiting(tab: BrowserTab) -> List<Text> {
  badges = ["Toss"[..], "Jiggle", "Rub", "Pick", "Scoop"].filter_map(name => {
    id = try tab.attribute(name, "aria-describedby")
    badge = css("button[aria-label={name}] #{id}")
    "{name}: {tab.texts(badge).join("")}"
  })

  expect tab.count(css(".waiting")) == badges.size
  badges
}

fn press_in_turn(tab: BrowserTab, names: [Str], gap: Duration) {
  for name in names {
    tab.click(name)
    wait(gap)
  }
}

// A toss takes 2.4 seconds, a jiggle 3 and a rub 3.2.
test "three chores that are pressed within a second play in that order, once each" {
  set_time_limit(120s)
  tab = open_small_page()
  press_in_turn(tab, ["Toss", "Jiggle", "Rub"], 300ms)
  expect playing(tab) == "Toss" and waiting(tab) == ["Jiggle: waiting", "Rub: waiting"]
  expect tab.texts(css("#waiting")) == ["Waiting: Jiggle, Rub"]
  wait(2s)
  expect playing(tab) == "Jiggle" and waiting(tab) == ["Rub: waiting"]
  wait(3s)
  expect playing(tab) == "Rub" and waiting(tab).is_empty()
  wait(3s)
  expect playing(tab) is none
}

test "taking hold of the tray drops the chores that wait" {
  set_time_limit(120s)
  tab = open_small_page()
  press_in_turn(tab, ["Toss", "Jiggle", "Rub"], 300ms)
  expect waiting(tab).size == 2
  point(tab, 400.0, 230.0)
  tab.pointer_down()
  expect waiting(tab).is_empty()
  tab.pointer_up()
  for _ in 0..8 {
    wait(400ms)
    expect playing(tab) is none
  }
}

test "a key that's pressed while the tray is held waits until it's let go" {
  set_time_limit(120s)
  tab = open_small_page()
  point(tab, 400.0, 150.0)
  tab.pointer_down()
  tab.press("j")
  wait(500ms)
  expect playing(tab) is none and waiting(tab) == ["Jiggle: waiting"]
  tab.pointer_up()
  wait(500ms)
  expect playing(tab) == "Jiggle" and waiting(tab).is_empty()
}

test "of five presses of Toss, three wait, the fifth is refused, and four tosses play" {
  set_time_limit(120s)
  tab = open_small_page()
  press_in_turn(tab, ["Toss", "Toss", "Toss", "Toss"], 200ms)
  expect waiting(tab) == ["Toss: 3 waiting"] and not tab.is_visible(refusal)
  press_in_turn(tab, ["Toss"], 200ms)
  expect waiting(tab) == ["Toss: 3 waiting"] and tab.is_visible(refusal)
  for badge in ["Toss: 2 waiting"[..], "Toss: waiting", ""] {
    wait(2400ms)
    expect playing(tab) == "Toss" and waiting(tab).join(", ") == badge
  }

  wait(2400ms)
  expect playing(tab) is none
}

test "a chore with nothing to work on says so when its turn comes, and the next one goes on" {
  set_time_limit(120s)
  tab = open_small_page()
  press_in_turn(tab, ["Rub", "Scoop", "Toss"], 300ms)
  while playing(tab) == "Rub" {
    expect tab.count(css(".toast")) == 0
    wait(100ms)
  }

  expect tab.is_visible("There's nothing on the ground to scoop.") and playing(tab) == "Toss"
}

test "a chore works on what the one before it has left" {
  set_time_limit(120s)
  tab = open_small_page()
  press_in_turn(tab, ["Jiggle", "Scoop"], 0ms)
  wait(3300ms)
  expect playing(tab) == "Scoop" and tab.count(css(".toast")) == 0
}

// These chores always have something to work on.
table Steady | label: Str | shortcut: Str | milliseconds: Int {
  toss       | "Toss"     | "t"           | 2400
  jiggle     | "Jiggle"   | "j"           | 3000
  rub        | "Rub"      | "r"           | 3200
}

test "of any burst of presses, four play once each and in order, and the rest are refused aloud" {
  set_time_limit(240s)
  (size, seed) = each((3, 1), (4, 2), (5, 3), (6, 4))
  var rng = random.new(seed), elapsed = 0
  burst = List.filled_by(size, _ => Steady.all[rng.below(3)])
  tab = open_small_page()
  for index, chore in burst {
    if rng.chance(0.5) { tab.click(chore.label) } else { tab.press(chore.shortcut) }
    expect tab.is_visible(refusal) == (index >= 4)

    // With no gap, the next press comes within the same frame.
    gap = if seed % 2 == 0 { 0 } else { 100 * rng.below(3) }
    wait(Duration.from_ms(gap))
    elapsed += gap
  }

  // Each is looked for just before it should end.
  var end = 0
  for chore in burst[..min(size, 4)] {
    end += chore.milliseconds
    wait(Duration.from_ms(end - 300 - elapsed))
    elapsed = end - 300
    expect playing(tab) == chore.label
  }

  wait(600ms)
  expect playing(tab) is none
}

test "a chore that's asked for twice during a toss waits its turn, and plays twice" {
  set_time_limit(120s)
  tab = open_page()
  tab.click("Toss")
  wait(1s)
  tab.double_click("Jiggle")
  wait(1s)
  expect tab.name_of(css(".playing")) == "Toss"
  wait(1s)
  expect tab.name_of(css(".playing")) == "Jiggle"
  wait(3s)
  expect tab.name_of(css(".playing")) == "Jiggle"
  wait(3s)
  expect tab.count(css(".playing")) == 0 and shown(tab, :grit) < 50
}
