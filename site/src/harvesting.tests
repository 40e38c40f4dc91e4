import test_tabs { BrowserTab, becomes_true, css, wait }
import ./rules/vector { xy }
import ./visiting {
  counted, expect_new_harvest, figures_in, floor, follow_coach, follow_coach_to, is_drawn,
  on_screen, open_small_page, point, shown, tap, wait_for_rest,
}

with test_tabs

const no_room = "There's no room in the tray."
const too_dirty = "The miller takes nothing under 95% pure."

test "a new harvest can be neither bagged nor added to, and asking moves nothing" {
  set_time_limit(120s)
  tab = open_small_page()
  expect_new_harvest(tab)
  tab.click("Bag")
  tab.click("Fill")
  wait(100ms)
  expect tab.is_visible(too_dirty) and tab.is_visible(no_room)
  wait(1s)
  expect_new_harvest(tab)
}

// Flicks the tray straight up, and waits for it to be empty.
fn flick(tab: BrowserTab) {
  point(tab, 400.0, 150.0)
  tab.pointer_down()
  point(tab, 400.0, 290.0)
  tab.pointer_up()
  expect becomes_true(2s, () => tab.texts(css("#purity")) == ["Empty"])
}

test "Fill isn't fooled by a tray whose grain is in the air" {
  set_time_limit(120s)
  tab = open_small_page()
  flick(tab)
  tab.press("f")
  wait(1s)
  expect tab.name_of(css(".playing")) == "Fill" and not tab.is_visible(no_room)
  expect becomes_true(10s, () => tab.is_visible(no_room))
  husks = shown(tab, :husk)
  expect counted(tab)[2] == "Husks {husks} 0 {170 - husks} 300 0 470 470"
  expect tab.texts(css("#lot")) == ["Good wheat"] and tab.count(css(".playing")) == 0
}

test "a pour that's waiting for the grain holds its turn, and a hand cancels it" {
  set_time_limit(120s)
  tab = open_small_page()
  flick(tab)
  for key in ["b", "f", "j", "j"] { tab.press(key) }
  wait(500ms)
  expect tab.name_of(css(".playing")) == "Bag"
  expect tab.texts(css("#waiting")) == ["Waiting: Fill, Jiggle, Jiggle"]
  point(tab, 900.0, 0.0)
  tab.pointer_down()
  tab.pointer_up()
  for _ in 0..4 {
    wait(2s)
    expect tab.count(css(".playing, .waiting, .toast")) == 0
  }
}

test "the sack and the baskets are drawn, and a tap on one waits its turn as its button does" {
  set_time_limit(120s)
  tab = open_small_page()
  tab.click("Rub")
  for x in [78.0, 166.0, 248.0] {
    expect is_drawn(tab, xy(x, 65.0))
    tap(tab, x, 65.0)
  }

  expect tab.name_of(css(".playing")) == "Rub"
  expect tab.texts(css("#waiting")) == ["Waiting: Bag, Fill, Fill"]
  wait(3500ms)
  expect tab.is_visible(too_dirty) and tab.is_visible(no_room)
}

test "a drag that starts on the sack scoops as it always did, and an interrupted touch does nothing" {
  set_time_limit(120s)
  tab = open_small_page()
  sack = on_screen(tab, xy(78.0, 65.0))
  tab.finger_down(floor(), sack.x, sack.y)
  tab.cancel_touch()
  point(tab, 78.0, 65.0)
  tab.pointer_down()
  point(tab, 900.0, 0.0)
  wait(500ms)
  expect is_drawn(tab, xy(900.0, 0.0))
  tab.pointer_up()
  wait(500ms)
  expect tab.count(css(".playing, .waiting, .toast")) == 0
}

// How high something golden is drawn in the sack, or anything light in a basket.
fn level(tab: BrowserTab, x: F64) -> F64 {
  heights = List.filled_by(9, i => 38.0 + 5.0 * F64(i))
  heights.last_where(y => {
    [-9.0, -3.0, 3.0, 9.0].any(dx => {
      pixel = on_screen(tab, xy(x + dx, y))
      y > (if x > 100.0 { 50.0 } else { 0.0 }) and tab.color_at(floor(), pixel.x, pixel.y).r > 150
    })
  }) else 0.0
}

fn totals(rows: [Text]) -> List<Int> {
  rows.map(row => {
    figures = figures_in(row)
    expect figures[..5].sum() == figures[5]
    figures[5]
  })
}

test "a harvest is bagged lot by lot, and grain that's left on the ground can still be got in" {
  set_time_limit(15m)
  tab = open_small_page()
  follow_coach_to(tab, "Bag")
  expect tab.texts(css("#fraction")) == ["400 kernels in 400 pieces"]
  expect tab.count(css("#verdict")) == 0 and tab.has_text(css("#coach"), "bag it")
  expect level(tab, 78.0) == 0.0 and level(tab, 248.0) > 70.0
  tab.type("Breeze", "10")
  for chore in ["Bag", "Bag", "Fill"] {
    tab.click(chore)
    wait(300ms)
  }

  wait(3100ms)
  expect tab.is_visible("There's nothing in the tray to bag.")
  wait_for_rest(tab)
  expect tab.texts(css("#lot, #purity, #sack b"))
    == ["Sweepings", "32.1% pure", "400 kernels, 100.0% pure"]
  expect counted(tab) == [
    "Kernels 180 0 0 300 400 880 840",
    "Coated kernels 120 0 0 0 0 120 160",
    "Husks 100 0 210 200 0 510 470",
    "Grit 150 0 60 20 0 230 230",
    "Stones 10 0 5 0 0 15 15",
  ]

  first_level = level(tab, 78.0)
  expect first_level > 0.0 and level(tab, 248.0) == 0.0 and level(tab, 166.0) > 70.0

  tab.type("Breeze", "5")
  follow_coach_to(tab, "Fill")
  tab.double_click("Fill")
  wait(4s)
  expect tab.is_visible("Both baskets are empty.")
  expect level(tab, 78.0) > first_level and level(tab, 166.0) == 0.0
  wait_for_rest(tab)
  follow_coach_to(tab, "Bag")

  // A brisk toss spills a few thin kernels, and the rest are bagged without them.
  tab.type("Breeze", "7")
  tab.click("Toss")
  wait_for_rest(tab)
  bagged = 700 + shown(tab, :kernel)
  tab.click("Bag")
  wait_for_rest(tab)
  verdict: List<Text> = ["The harvest is in", "{bagged} of 1,000 kernels, 100.0% pure"]
  expect bagged < 1000 and tab.texts(css("#verdict > *")) == verdict

  before = counted(tab)
  tab.click("New harvest")
  tab.click("Cancel")
  expect tab.texts(css("#verdict > *")) == verdict and counted(tab) == before

  expect tab.name_of(css(".advised")) == "Scoop"
  follow_coach(tab)
  expect tab.count(css("#verdict")) == 0
  for _ in 0..20 {
    if tab.count(css(".advised")) == 1 { follow_coach(tab) }
  }

  expect tab.texts(css("#verdict h2")) == ["Not a kernel lost"]
}

test "no hand can spoil a pour, Count adds up all through it, and New harvest cuts one short" {
  set_time_limit(10m)
  tab = open_small_page()
  follow_coach_to(tab, "Bag")
  tap(tab, 78.0, 65.0)
  tab.press("f")
  wait(100ms)
  point(tab, 400.0, 150.0)
  tab.pointer_down()
  point(tab, 1100.0, 350.0)
  wait(300ms)
  tab.pointer_up()
  expect tab.name_of(css(".playing")) == "Bag" and tab.texts(css("#waiting")) == ["Waiting: Fill"]

  tab.click("Count")
  var sack_counts = Set<Text>()
  for _ in 0..50 {
    wait(100ms)
    expect totals(tab.texts(css("tbody tr"))) == [880, 120, 510, 230, 15]
    in_sack = tab.texts(css("tbody tr > :nth-child(6)"))[0]
    expect tab.texts(css("#sack b"))
      == [if in_sack == "0" { "Empty" } else { "{in_sack} kernels, 100.0% pure" }]
    _ = sack_counts.add(in_sack)
  }

  tab.click("Close")
  expect sack_counts.size > 5 and tab.texts(css("#sack b")) == ["400 kernels, 100.0% pure"]
  expect tab.name_of(css(".playing")) == "Fill" and 0 < shown(tab, :kernel) < 180
  tab.click("New harvest")
  tab.click("Start over")
  wait(2s)
  expect_new_harvest(tab)
}
