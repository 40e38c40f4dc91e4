// Which tab's harvest is kept, whether the tabs show side by side or only one at a time.
import random
import test_tabs { BrowserTab, css, wait }
import ./visiting {
  counted, expect_new_harvest, follow_coach, follow_coach_to, open_small_page, reload, shown, tap,
  toss, wait_for_rest,
}

with test_tabs

test "two tabs go on by themselves, and reloading the idle one gives the other's harvest" {
  set_time_limit(240s)
  (first, second) = (open_small_page(), open_small_page())
  toss(first)
  expect_new_harvest(second)

  // Neither a refused chore nor looking away is work.
  second.click("Bag")
  second.hide()
  second.show()
  reload(second)
  expect shown(first, :husk) < 140 and counted(second) == counted(first)
}

test "a toss that ends later, or whose tab is closed later, doesn't replace newer work" {
  set_time_limit(240s)
  (first, second) = (open_small_page(), open_small_page())
  first.click("Toss")
  wait(1100ms)
  second.type("Breeze", "9")
  wait(200ms)
  if each(false, true) { wait_for_rest(first) }
  first.close()
  reload(second)
  expect second.value("Breeze") == "9"
  expect_new_harvest(second)
}

test "a tab that has given way is kept again once it's worked on" {
  set_time_limit(240s)
  (first, second) = (open_small_page(), open_small_page())
  first.type("Breeze", "2")
  second.click("Jiggle")
  wait(1s)
  first.type("Breeze", "3")
  reload(second)
  reload(second)
  expect second.value("Breeze") == "3" and shown(second, :grit) == 60
}

fn switch(from: BrowserTab, to: BrowserTab) {
  from.hide()
  to.show()
}

fn open_over(hidden: BrowserTab) -> BrowserTab {
  hidden.hide()
  open_small_page()
}

test "seeing an old tab play out its chores doesn't throw away another tab's sack" {
  set_time_limit(10m)
  first = open_small_page()
  for chore in ["Toss", "Jiggle"] { first.click(chore) }
  second = open_over(first)
  follow_coach_to(second, "Fill")
  follow_coach(second)
  second.close()
  first.show()
  wait_for_rest(first)
  expect first.texts(css("#lot, #sack b")) == ["Good wheat", "Empty"] and shown(first, :grit) < 50
  first.close()

  expect open_small_page().texts(css("#lot, #fraction, #sack b"))
    == ["Sweepings", "180 kernels in 560 pieces", "400 kernels, 100.0% pure"]
}

test "a tab that's opened during a rub, and only looked at, doesn't undo it" {
  set_time_limit(240s)
  (settles_first, is_closed) = each((false, false), (false, true), (true, false))
  first = open_small_page()
  first.click("Rub")
  wait(1s)
  second = open_over(first)
  if settles_first { wait_for_rest(second) }
  switch(second, first)
  wait_for_rest(first)
  rows = counted(first)
  switch(first, second)
  wait_for_rest(second)
  expect shown(second, :kernel) < shown(first, :kernel)
  if is_closed { second.close() } else { second.hide() }
  first.show()
  reload(first)
  expect counted(first) == rows
}

test "a chore that's pressed behind another is work, and its tab is kept" {
  set_time_limit(240s)
  is_cut_short = each(false, true)
  first = open_small_page()
  second = open_over(first)
  switch(second, first)
  first.click("Toss")
  switch(first, second)
  second.type("Breeze", "9")
  switch(second, first)
  first.click("Jiggle")
  expect first.texts(css("#waiting")) == ["Waiting: Jiggle"]
  if not is_cut_short { wait_for_rest(first) }
  rows = counted(first)
  switch(first, second)
  reload(second)
  expect second.value("Breeze") == "5"
  if not is_cut_short { expect counted(second) == rows }
}

test "a toss that a reload cuts into is kept once it has come down, whoever else has looked" {
  set_time_limit(240s)
  tab = open_small_page()
  tab.click("Toss")
  wait(1100ms)
  expect tab.texts(css("#purity")) == ["Empty"]
  reload(tab)
  onlooker = if each(false, true) { some(open_over(tab)) } else { none }
  if onlooker is some(other) { switch(other, tab) }
  wait_for_rest(tab)
  rows = counted(tab)
  if onlooker is some(other) {
    switch(tab, other)
    wait(100ms)
    switch(other, tab)
  }

  reload(tab)
  expect tab.count(css(".advised")) == 1 and counted(tab) == rows
}

test "a chore that waits and is then refused gives the other tab its harvest back" {
  set_time_limit(240s)
  first = open_small_page()
  first.click("Toss")
  second = open_over(first)
  second.click("Rub")
  wait(300ms)
  switch(second, first)
  first.click("Bag")
  switch(first, second)
  wait_for_rest(second)
  rows = counted(second)
  second.close()
  first.show()
  expect first.texts(css("#waiting")) == ["Waiting: Bag"]
  wait_for_rest(first)
  expect first.is_visible("The miller takes nothing under 95% pure.") and counted(first) != rows
  reload(first)
  expect counted(first) == rows
}

type Step = toss | jiggle | bag | set_breeze | take_hold | watch | look_away | peek

// Takes any step but looking away, and says whether it was work. The first lot is too dirty to bag.
fn take_step(tab: BrowserTab, step: Step) -> Bool {
  has_room = tab.texts(css("#waiting")).join("").split(',').list().size < 3
  match step {
    :toss | :jiggle | :bag => tab.press(step.name.first_bytes(1))
    :set_breeze => tab.type("Breeze", if tab.value("Breeze") == "6" { "4" } else { "6" })
    :take_hold => tap(tab, 400.0, 205.0)
    :watch | :look_away => wait(1s)
    :peek => {
      onlooker = open_over(tab)
      wait(500ms)
      onlooker.close()
      tab.show()
    }
  }

  step is :set_breeze | :take_hold or (step is :toss | :jiggle and has_room)
}

test "whatever is done in two tabs, the next visit has the one that was worked on last" {
  set_time_limit(10m)
  var rng = random.new(each(1, 2, 3, 4)), current = 1, worked_last = 0
  first = open_small_page()
  first.click("Toss")
  wait(800ms)
  tabs = [first, open_over(first)]
  for _ in 0..12 {
    step = Step.all[rng.below(Step.all.size)]
    if step == :look_away or rng.chance(0.3) {
      switch(tabs[current], tabs[1 - current])
      current = 1 - current
    }

    if take_step(tabs[current], step) { worked_last = current }
  }

  // The other tab has the last word, if it's going to.
  tabs[current].hide()
  harvests = [worked_last, 1 - worked_last].map(index => {
    tab = tabs[index]
    tab.show()
    wait_for_rest(tab)
    harvest = (counted(tab), tab.value("Breeze"))
    tab.close()
    harvest
  })

  visit = open_small_page()
  expect (counted(visit), visit.value("Breeze")) == harvests[0]
}
