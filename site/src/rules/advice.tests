import ./moves { plan }
import ./playing { carry, hold, play, tray_of }

test "whoever follows the advice ends up with all 400 kernels, and nothing else" {
  set_time_limit(240s)
  var world = World(each(1, 2, 3, 4, 25, 39)), chores = 0
  while advise(world) != :clean(400, 0) {
    chore = if advise(world) is :next(advised) { advised } else { Chore.scoop }
    play(edit world, plan(chore, world) else panic("the advice can't be followed"))
    deadline = world.seconds + 6.0
    while advise(world) == :watch {
      hold(edit world, :nothing, 0.1)
      expect world.seconds < deadline
    }

    chores += 1
    expect chores <= 20
  }

  expect world.count(:ground) == Tally { husks: 210, grit: 60, stones: 5 }
}

test "in the faintest breeze that the coach accepts, tossing clears the husks from any heap" {
  set_time_limit(120s)
  (kernels, husks) = (each(1, 30, 50, 100, 200, 350, 400), each(2, 20))
  x = each(400.0, sheltered_from - 1.0)
  var world = tray_of(kernels, [(:kernel, kernels), (:husk, husks)]), tosses = 0
  var breeze: Breeze = 0
  carry(edit world, x)
  while world.count(:tray).husks > 0 {
    while hindrance(world, breeze) is not none { breeze += 1 }
    play(edit world, :toss(x), breeze: breeze)
    tosses += 1
    expect tosses <= 12
  }
}

test "a tray with no grain isn't clean, and spilled grain counts in its coat or out of it" {
  ground = Tally { kernels: 3, coated: 2, husks: 9 }
  expect judge(Tally {}, ground, false) == :next(:scoop)
  expect judge(Tally { husks: 1 }, ground, false) == :next(:scoop)
  expect judge(Tally { kernels: 7 }, ground, false) == :clean(7, 5)
}
