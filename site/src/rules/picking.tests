import ./moves { plan }
import ./playing { carry, hold, play, positions_of }
import ./world { World }

test "a buried stone can't be picked out, and nor can a kernel" {
  var world = World(each(1, 2, 3))
  expect plan(:pick, world) is none
  for index in positions_of(world, :stone, :tray) + positions_of(world, :kernel, :tray) {
    world.tick(:stone(index), 5)
  }

  expect world.count(:tray).total() == 635
}

test "jiggled stones can all be picked out, and they clear the tray wherever it's held" {
  x = each(260.0, 400.0, 1140.0)
  var world = World(1)
  carry(edit world, x)
  for _ in 0..3 {
    play(edit world, :jiggle(x))
    hold(edit world, :nothing, 0.5)
    expected = world.count(:ground).stones + world.loose_stones().size
    if plan(:pick, world) is some(move) { play(edit world, move) }
    expect world.count(:ground).stones == expected
  }

  expect world.count(:ground).stones == 5
}
