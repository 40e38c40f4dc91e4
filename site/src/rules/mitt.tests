import ./body { Place }
import ./playing { hold, play }
import ./tally { Tally }
import ./tray { home }
import ./world { World }

fn weight(world: World) -> Int { world.bodies.sum(body => body.milligrams) }

test "rubbing frees every kernel, and the heap weighs just what it did" {
  var world = World(each(1, 2))
  before = weight(world)
  for _ in 0..3 { play(edit world, :rub(home.x)) }
  expect world.count(:tray) == Tally { kernels: 400, coated: 0, husks: 210, grit: 60, stones: 5 }
  expect weight(world) == before
}

test "a mitt that rests on the heap, or waves above it, frees nothing" {
  var world = World(1)
  for stroke in 0..20 {
    hold(edit world, :mitt(home + xy(F64(stroke % 2) * 100.0, 170.0)), 0.1)
  }

  hold(edit world, :mitt(home + xy(0.0, 60.0)), 3.0)
  expect world.stock.rubbed == 0
}

test "the mitt presses only on what's in the tray" {
  place = each(Place.air, Place.ground, Place.scoop, Place.tray)
  body = Body { milligrams: 40, radius: 3.0, place, position: peg }
  expect Mitt {}.presses(body) == (place == :tray)
}
