import test_tabs { css, wait }
import ./visiting { open_page, shown }

with test_tabs

test "a new harvest asks before it throws work away, and drops the chores that were under way" {
  set_time_limit(120s)
  tab = open_page()

  // A chore that's refused isn't work, and its notice goes with the old harvest.
  tab.click("Bag")
  wait(100ms)
  expect tab.count(css(".toast")) == 1
  tab.click("New harvest")
  expect not tab.is_visible("Start a new harvest?")
  wait(500ms)
  expect tab.count(css(".toast")) == 0
  tab.click("Toss")
  wait(1100ms)
  tab.click("Jiggle")
  expect tab.count(css(".waiting")) == 1
  tab.click("New harvest")
  expect tab.is_visible("Start a new harvest?")
  tab.click("Cancel")
  expect shown(tab, :kernel) == 0
  tab.click("New harvest")
  tab.click("Start over")
  wait(500ms)
  expect tab.texts(css("#fraction")) == ["360 kernels in 635 pieces"]
  expect tab.count(css(".playing, .waiting")) == 0
}
