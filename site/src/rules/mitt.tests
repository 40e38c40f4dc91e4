import ./body { Place }
import ./moves { plan }
import ./playing { hold, play, positions_of, tray_of }
import ./tally { Tally }
import ./tray { home }
import ./world { World }

fn weight(world: World) -> Int { world.bodies.sum(body => body.milligrams) }

fn rub(edit world: World) {
  play(edit world, plan(:rub, world) else panic("it can always rub"))
}

test "rubbing frees every kernel, and the heap weighs just what it did" {
  var world = World(each(1, 2))
  before = weight(world)
  for _ in 0..3 { rub(edit world) }
  expect world.count(:tray) == Tally { kernels: 400, coated: 0, husks: 210, grit: 60, stones: 5 }
  expect weight(world) == before
}

test "the Rub chore reaches a heap of any depth" {
  (kernels, coated) = each((0, 1), (10, 5), (100, 20), (360, 40))
  var world = tray_of(1, [(:kernel, kernels), (:coated, coated)])
  for _ in 0..3 { rub(edit world) }
  expect world.count(:tray) == Tally { kernels: kernels + coated, husks: coated }
}

test "a mitt that rests on the heap, or waves above it, frees nothing" {
  var world = World(1)
  for stroke in 0..20 {
    hold(edit world, :mitt(home + xy(F64(stroke % 2) * 100.0, 170.0)), 0.1)
  }

  hold(edit world, :mitt(home + xy(0.0, 60.0)), 3.0)
  expect world.stock.rubbed == 0
}

test "a mitt that's waved level with the rim, well clear of the heap, frees nothing" {
  var world = World(1)
  hold(edit world, :mitt(home + xy(-150.0, 200.0)), 1.0)
  for stroke in 0..10 {
    hold(edit world, :mitt(home + xy(F64(stroke % 2) * 300.0 - 150.0, 110.0)), 0.3)
  }

  expect world.stock.rubbed == 0
}

type Depth = Int where 1 <= it <= 300
type Gap = Int where 21 <= it <= 100

// The mitt is drawn about 20 thick each way from its middle.
test "however deep the heap, the mitt frees kernels when it's on it, and none from above it" (
  seed: u8,
  coated: Depth,
  gap: Gap,
) {
  var world = tray_of(seed, [(:coated, coated)])
  top = world.bodies.max_by(body => body.position.y)?.position else panic("there's a piece")
  hold(edit world, :mitt(top + xy(0.0, 150.0)), 1.0)
  for height in [F64(gap), 10.0] {
    expect world.stock.rubbed == 0
    for stroke in 0..12 {
      hold(edit world, :mitt(top + xy(F64(stroke % 2) * 80.0 - 40.0, height)), 0.15)
    }
  }

  expect world.stock.rubbed > 0
}

test "the mitt presses only on what's in the tray" {
  place = each(Place.air, Place.ground, Place.scoop, Place.tray)
  body = Body { milligrams: 40, radius: 3.0, place, position: peg }
  expect Mitt {}.presses(body) == (place == :tray)
}

// The claims about rubbing call `presses`, `scuffed` and `is_worn_through`, so these pin them down.
test "the mitt presses on what's under it, and not on what's beside it, above it or far below" {
  pressed = [xy(0.0, 0.0), xy(-47.0, 19.0), xy(47.0, -84.0)]
  missed = [xy(-49.0, 0.0), xy(49.0, 0.0), xy(0.0, 21.0), xy(0.0, -86.0)]
  for offset in pressed[..] + missed {
    body = Body { milligrams: 40, radius: 3.0, position: peg + offset }
    expect Mitt {}.presses(body) == pressed.has(offset)
  }
}

test "a coat wears through by how far the mitt travels, and a heavier kernel's takes longer" {
  // At this speed the mitt goes 4 units in a tick, and these coats last for 135 and 225.
  mitt = Mitt { velocity: xy(each(-960.0, 960.0), 0.0) }
  (milligrams, ticks) = each((30, 34), (50, 57))
  var body = Body { milligrams, radius: 4.0, position: peg }
  for tick in 1..=ticks {
    body = mitt.scuffed(body)
    expect is_worn_through(body) == (tick == ticks)
  }
}

test "rubbing one spot frees only the kernels there, and leaves each beside its own light husk" {
  var world = World(1)
  for tick in 0..360 {
    before = copy world
    world.tick(:mitt(home + xy(-100.0 + 30.0 * (F64(tick) / 10.0).sin(), 60.0)), 5)
    freed = positions_of(before, :coated, :tray).filter(i => world.stock.kinds[i] == :kernel)
    expect world.bodies.size == before.bodies.size + freed.size
    for n, i in freed {
      (coated, kernel) = (before.bodies[i], world.bodies[i])
      husk = world.bodies[before.bodies.size + n]
      expect (coated.position.x - world.mitt.position.x).abs() < 48.0
      expect (kernel.milligrams, kernel.radius) == (coated.milligrams - 1, coated.radius - 1.0)
      expect (husk.milligrams, husk.radius) == (1, 3.1)
      expect [kernel, husk].all(half => (half.position - coated.position).length() < 6.0)
    }
  }

  expect 5 < world.stock.rubbed < 30
}
