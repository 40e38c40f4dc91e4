import ./playing { carry, do_chore, follow_advice, play, tray_of }
import ./verdict { verdict }

test "whoever follows the advice is told to bag all 400 kernels of the first lot, and nothing else" {
  set_time_limit(240s)
  var world = World(each(1, 2, 3, 4, 25, 39)), chores = 0
  var breeze: Breeze = 5
  while advise(world) != :next(:bag) {
    follow_advice(edit world, edit breeze)
    chores += 1
    expect chores <= 20
  }

  expect world.count(:tray) == Tally { kernels: 400 }
  expect world.count(:ground) == Tally { husks: 210, grit: 60, stones: 5 }
}

test "from any breeze, whoever follows the advice bags all 1,000 kernels, and nothing else" {
  set_time_limit(10m)
  var breeze: Breeze = each(0, 5, 10)
  var world = World(breeze), chores = 0
  while advise(world) != :done {
    expect verdict(world) is none
    follow_advice(edit world, edit breeze)
    chores += 1
    expect chores <= 50
  }

  expect world.count(:sack) == Tally { kernels: 1000 }
  expect world.count(:ground) == Tally { husks: 630, grit: 230, stones: 15 }
}

test "in the faintest breeze that the coach accepts, tossing clears the husks from any heap" {
  set_time_limit(120s)
  (kernels, husks) = (each(1, 30, 50, 100, 200, 350, 400), each(2, 20))
  x = each(400.0, sheltered_from - 1.0)
  var world = tray_of(kernels, [(:kernel, kernels), (:husk, husks)]), tosses = 0
  var breeze: Breeze = 0
  carry(edit world, x)
  while world.count(:tray).husks > 0 {
    while hindrance(world, breeze) is not none { breeze += 1 }
    play(edit world, :toss(x), breeze: breeze)
    tosses += 1
    expect tosses <= 12
  }
}

test "a tray with no grain isn't clean, and spilled grain counts in its coat or out of it" {
  ground = each(Tally { kernels: 3, husks: 9 }, Tally { coated: 2 })
  has_basket = each(false, true)
  expect judge(Tally {}, ground, false, has_basket) == :next(:scoop)
  expect judge(Tally { husks: 1 }, ground, false, has_basket) == :next(:scoop)
  expect judge(Tally { kernels: 7 }, ground, false, has_basket) == :next(:scoop)
}

test "chaff is cleared from the tray if it's in the way of a basket or of the verdict" {
  expect judge(Tally { husks: 100 }, Tally {}, false, true) == :next(:fill)
  expect judge(Tally { husks: 101 }, Tally {}, false, true) == :next(:toss)
  expect judge(Tally { stones: 1 }, Tally {}, true, false) == :next(:pick)
  expect judge(Tally {}, Tally { husks: 9 }, false, false) == :done
}

test "the coach allows thin grain a breeze of 4, and sets no limit for any other" {
  var world = tray_of(1, [(:kernel, 100)], waiting: [:sweepings, :thin_grain])
  expect breeze_limit(world) is none
  world = tray_of(1, [(:kernel, each(0, 100))], waiting: [:thin_grain])
  do_chore(edit world, :fill)
  expect advise(world) == :next(:toss) and breeze_limit(world) == 4
  expect hindrance(world, 4) is none
}

test "the advice gets back the thin grain that a gale has scattered among the husks" {
  set_time_limit(10m)
  var world = tray_of(each(1, 2), [], waiting: [:thin_grain]), chores = 0
  var breeze: Breeze = 10
  do_chore(edit world, :fill)
  for _ in 0..4 { do_chore(edit world, :toss, breeze: breeze) }
  while advise(world) != :done {
    follow_advice(edit world, edit breeze)
    chores += 1
    expect chores <= 50
  }

  expect world.count(:sack) == Tally { kernels: 300 }
}
