import ./moves { plan }
import ./playing { hold, let_fall, play }
import ./tray { home }
import ./world { World }

// Tosses the heap, and takes the tray out from under it.
fn spilled(seed: Int) -> World {
  var world = World(seed)
  hold(edit world, :tray(home + xy(0.0, 200.0)), 0.6)
  hold(edit world, :tray(xy(1100.0, 45.0)), 3.0)
  let_fall(edit world)
  world
}

test "sweeping the whole floor brings every piece back to the tray" {
  var world = spilled(each(1, 2))
  expect world.count(:ground).total() > 300
  for x in 0..=1400 by 20 { world.tick(:scoop(xy(F64(x), 0.0)), 5) }
  expect world.count(:ground).total() == 0
  let_fall(edit world, breeze: each(0, 10))
  hold(edit world, :nothing, 1.0)
  expect world.count(:tray).total() == 635
}

test "a lifted scoop goes where it's led, and pours all it has into the tray from anywhere" {
  set_time_limit(120s)
  var world = spilled(1)
  for x in 0..=1400 by 20 { world.tick(:scoop(xy(F64(x), 0.0)), 5) }

  // Just off the floor, inside the tray, right where it pours, and far off the screen.
  spot = each(xy(20.0, 100.0), xy(1100.0, 150.0), xy(1170.0, 310.0), xy(-900.0, 2000.0))
  hold(edit world, :scoop(spot), 1.0)
  expect (world.scoop.position - spot).length() < 1.0
  expect world.bodies.all(body => body.place != :scoop or (body.position - spot).length() < 50.0)
  let_fall(edit world, breeze: 10)
  hold(edit world, :nothing, 1.0)
  expect world.count(:tray).total() == 635
}

test "the scoop takes just the strip that it's put on" {
  var world = spilled(1)
  in_strip = world.bodies.map(body => body.place == :ground and 358.0 <= body.position.x <= 442.0)
  hold(edit world, :scoop(xy(400.0, 0.0)), 1.0)
  expect in_strip.has(true) and world.bodies.map(body => body.place == :scoop) == in_strip
}

test "the Scoop chore goes for grain first, and has nothing to do on a bare floor" {
  expect plan(:scoop, World(1)) is none
  var world = World(1)
  while world.count(:ground).grain() == 0 { play(edit world, :toss(home.x), breeze: 10) }
  before = world.count(:ground)
  play(edit world, plan(:scoop, world) else panic("there's grain to scoop"))
  expect world.count(:ground).grain() < before.grain()
  expect world.count(:ground).husks > before.husks - 20
}

// The tick's claims say this too, but a test is quicker to show what went wrong.
test "spilled pieces lie still until they're scooped, and come back the size that they were" {
  builds = World(1).bodies.map(body => (body.milligrams, body.radius))
  var world = spilled(1)
  fallen = copy world.bodies
  play(edit world, :jiggle(world.tray.position.x), breeze: 10)
  for index, body in fallen {
    if body.place == :ground { expect world.bodies[index] == body }
  }

  for x in 0..=1400 by 20 { world.tick(:scoop(xy(F64(x), 0.0)), 5) }
  let_fall(edit world)
  expect world.bodies.map(body => (body.milligrams, body.radius)) == builds
}
