import ./moves { plan }
import ./playing { hold, play }

test "whoever follows the advice ends up with all 400 kernels, and nothing else" {
  set_time_limit(240s)
  var world = World(each(1, 2, 3, 4, 25, 39)), chores = 0
  while advise(world) != :clean(400, 0) {
    chore = if advise(world) is :next(advised) { advised } else { Chore.scoop }
    play(edit world, plan(chore, world) else panic("the advice can't be followed"))
    deadline = world.seconds + 6.0
    while advise(world) == :watch {
      hold(edit world, :nothing, 0.1)
      expect world.seconds < deadline
    }

    chores += 1
    expect chores <= 20
  }

  expect world.count(:ground) == Tally { husks: 210, grit: 60, stones: 5 }
}

test "a tray with no grain isn't clean, and spilled grain counts in its coat or out of it" {
  ground = Tally { kernels: 3, coated: 2, husks: 9 }
  expect judge(Tally {}, ground, false) == :next(:scoop)
  expect judge(Tally { husks: 1 }, ground, false) == :next(:scoop)
  expect judge(Tally { kernels: 7 }, ground, false) == :clean(7, 5)
}
