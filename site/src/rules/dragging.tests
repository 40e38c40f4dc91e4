import ./playing { hold, let_fall, play, positions_of }
import ./tray { home }
import ./vector { xy }

test "a press on a buried stone takes the tray, and a tap on one that has risen flicks it out" {
  var world = World(1)
  buried = world.bodies[positions_of(world, :stone, :tray)[0]].position
  expect target_at(world, buried, 12.0) == :tray(home - buried)

  play(edit world, :jiggle(home.x))
  hold(edit world, :nothing, 0.5)
  stone = world.loose_stones()[0]
  point = world.bodies[stone].position + xy(0.0, 15.0)
  var drag = Drag(target_at(world, point, 12.0) else panic("the stone is there"), point)
  drag.let_go()
  while drag.next_grip() is some(grip) { world.tick(grip, 5) }
  let_fall(edit world)
  expect positions_of(world, :stone, :ground) == [stone]
}

test "the sky can't be grabbed" { expect target_at(World(1), xy(900.0, 400.0), 12.0) is none }
