// Which tab's harvest is kept, when only one of them shows at a time.
import test_tabs { BrowserTab, css, wait }
import ./visiting {
  counted, follow_coach, follow_coach_to, open_small_page, reload, shown, wait_for_rest,
}

with test_tabs

fn switch(from: BrowserTab, to: BrowserTab) {
  from.hide()
  to.show()
}

fn open_over(hidden: BrowserTab) -> BrowserTab {
  hidden.hide()
  open_small_page()
}

test "seeing an old tab play out its chores doesn't throw away another tab's sack" {
  set_time_limit(10m)
  first = open_small_page()
  for chore in ["Toss", "Jiggle"] { first.click(chore) }
  second = open_over(first)
  follow_coach_to(second, "Fill")
  follow_coach(second)
  second.close()
  first.show()
  wait_for_rest(first)
  expect first.texts(css("#lot, #sack b")) == ["Good wheat", "Empty"] and shown(first, :grit) < 50
  first.close()

  expect open_small_page().texts(css("#lot, #fraction, #sack b"))
    == ["Sweepings", "180 kernels in 560 pieces", "400 kernels, 100.0% pure"]
}

test "a tab that's opened during a rub, and only looked at, doesn't undo it" {
  set_time_limit(240s)
  (settles_first, is_closed) = each((false, false), (false, true), (true, false))
  first = open_small_page()
  first.click("Rub")
  wait(1s)
  second = open_over(first)
  if settles_first { wait_for_rest(second) }
  switch(second, first)
  wait_for_rest(first)
  rows = counted(first)
  switch(first, second)
  wait_for_rest(second)
  expect shown(second, :kernel) < shown(first, :kernel)
  if is_closed { second.close() } else { second.hide() }
  first.show()
  reload(first)
  expect counted(first) == rows
}

test "a chore that's pressed behind another is work, and its tab is kept" {
  set_time_limit(240s)
  is_cut_short = each(false, true)
  first = open_small_page()
  second = open_over(first)
  switch(second, first)
  first.click("Toss")
  switch(first, second)
  second.type("Breeze", "9")
  switch(second, first)
  first.click("Jiggle")
  expect first.texts(css("#waiting")) == ["Waiting: Jiggle"]
  if not is_cut_short { wait_for_rest(first) }
  rows = counted(first)
  switch(first, second)
  reload(second)
  expect second.value("Breeze") == "5"
  if not is_cut_short { expect counted(second) == rows }
}

test "a toss that a reload cuts into is kept once it has come down, whoever else has looked" {
  set_time_limit(240s)
  tab = open_small_page()
  tab.click("Toss")
  wait(1100ms)
  expect tab.texts(css("#purity")) == ["Empty"]
  reload(tab)
  onlooker = if each(false, true) { some(open_over(tab)) } else { none }
  if onlooker is some(other) { switch(other, tab) }
  wait_for_rest(tab)
  rows = counted(tab)
  if onlooker is some(other) {
    switch(tab, other)
    wait(100ms)
    switch(other, tab)
  }

  reload(tab)
  expect tab.count(css(".advised")) == 1 and counted(tab) == rows
}
