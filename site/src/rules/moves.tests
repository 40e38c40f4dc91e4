import ./playing { carry, hold, let_fall, play, positions_of, tray_of }
import ./tally { Tally }
import ./vector { Vector }
import ./world { World }

test "a toss in a steady breeze blows off many husks, and keeps nearly all the grain" {
  var world = World(each(1, 2))
  play(edit world, :toss(home.x))
  expect world.count(:ground).husks > 50
  expect world.count(:ground).grain() < 12
}

test "a toss in still air separates next to nothing" {
  var world = World(1)
  play(edit world, :toss(home.x), breeze: 0)
  expect world.count(:ground).total() < 10
}

test "the fan is graded, with every spilled kernel upwind of most of the husks" {
  var world = World(1)

  // The tray is pulled from under the curtain, so that much of the grain spills.
  hold(edit world, :tray(home + xy(0.0, 150.0)), 0.6)
  hold(edit world, :tray(xy(0.0, 45.0)), 3.0)
  let_fall(edit world)
  kernels = positions_of(world, :kernel, :ground).map(i => world.bodies[i].position.x)
  husks = positions_of(world, :husk, :ground).map(i => world.bodies[i].position.x).sorted()
  expect kernels.size > 50
  expect kernels.all(x => x < husks[husks.size / 10])
}

test "the same throw lands every piece in the same place" {
  var first = World(7), second = World(7)
  play(edit first, :toss(home.x))
  play(edit second, :toss(home.x))
  expect first.bodies == second.bodies
}

test "a chore leaves the tray where it was" {
  var world = World(1)
  play(edit world, each(Move.toss(home.x), Move.jiggle(home.x)))
  expect (world.tray.position - home).length() < 1.0
}

test "at the very end of the floor, the Jiggle chore still gets all the grit out" {
  var world = tray_of(16, [(:kernel, 400), (:grit, 60)])
  carry(edit world, 260.0)
  for _ in 0..6 {
    play(edit world, plan(:jiggle, world) else panic("it can always jiggle"))
  }

  expect world.count(:tray) == Tally { kernels: 400 }
}

// How far a chore that starts at `x` moves the tray each way, once it's under way.
fn swing(chore: Chore, x: F64) -> Vector {
  var world = tray_of(1, []), path = List<Vector>()
  hold(edit world, :tray(xy(x, home.y)), 4.0)
  move = plan(chore, world) else panic("it needs only a tray")
  start = world.seconds
  while move.grip_at(world.seconds - start) is some(grip) {
    world.tick(grip, 5)
    if world.seconds - start > 0.3 { path.push(world.tray.position) }
  }

  xy(spread(path.map(point => point.x)), spread(path.map(point => point.y)))
}

fn spread(values: [F64]) -> F64 {
  sorted = values.sorted()
  sorted[sorted.size - 1] - sorted[0]
}

type Spot = Int where 0 <= it <= 1400

test "wherever the tray has been dragged, a chore swings it as far as it does at home" (x: Spot) {
  chore = each(Chore.toss, Chore.jiggle)
  expect (swing(chore, F64(x)) - swing(chore, home.x)).length() < 0.5
}
