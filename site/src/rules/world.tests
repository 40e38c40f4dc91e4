import math { tau }
import random
import ./moves { Chore, plan }
import ./playing { hold, let_fall, play, positions_of, tray_of, wild_grip }
import ./tray { home, rim }
import ./vector { heading, xy }

// Whether a point is inside a level tray, worked out afresh from the tray's measurements.
fn is_in_bowl(point: Vector, middle: Vector) -> Bool {
  past_flat = max((point.x - middle.x).abs() - 95.0, 0.0)
  weave = 160.0 - (160.0 * 160.0 - past_flat * past_flat).sqrt()
  past_flat <= 145.0 and weave < point.y - middle.y < 200.0
}

test "after wild play, everything comes down, and what's counted as in the tray really lies in it" {
  set_time_limit(240s)
  seed = each(0..6)
  var world = World(seed), rng = random.new(seed)
  weight = world.bodies.sum(body => body.milligrams)
  waiting = world.bodies[635..].map(body => body)
  for _ in 0..30 {
    grip = wild_grip(edit rng)
    hold(edit world, grip, 0.4 * rng.float(), breeze: 10)
  }

  hold(edit world, :nothing, 12.0)
  expect world.bodies[635..1715] == waiting
  for body in world.bodies[..635] + world.bodies[1715..] {
    expect body.place
      == (if is_in_bowl(body.position, world.tray.position) { Place.tray } else { Place.ground })
    expect 0.0 < body.position.x < 1400.0 and body.depth.abs() <= 85.0
  }

  expect world.count(:tray).grain() + world.count(:ground).grain() == 400
  expect world.bodies.sum(body => body.milligrams) == weight
}

test "a person's slower, wider jiggle sorts the heap too, and spills little" {
  (reach, rate) = each((15.0, 25.0), (30.0, 19.0), (45.0, 13.0))
  var world = World(2)
  for tick in 0..1200 {
    world.tick(:tray(home + xy(reach * (rate * F64(tick) * tick_seconds).sin(), 0.0)), 5)
  }

  let_fall(edit world)
  expect world.count(:ground).grit > 20 and world.count(:ground).grain() < 20
  expect world.loose_stones().size + world.count(:ground).stones >= 3
}

test "a piece in a toss comes down just where it would alone, and under another name" {
  var world = World(1)
  hold(edit world, :tray(home + xy(0.0, 150.0)), 0.6)
  aloft = positions_of(world, each(Kind.kernel, Kind.coated, Kind.husk, Kind.grit), :air)[0]
  var alone = World { ..world, stock: Stock([:stone]), bodies: [world.bodies[aloft]], heap: Heap() }
  start = world.bodies[aloft].position
  while alone.bodies[0].place == :air {
    world.tick(:nothing, 8)
    alone.tick(:nothing, 8)
  }

  expect world.bodies[aloft] == alone.bodies[0]
  expect (alone.bodies[0].position - start).length() > 100.0
}

test "each notch of the breeze carries a husk further" {
  husk = Body { milligrams: 2, radius: 3.0, place: :air, position: xy(700.0, 150.0) }
  var last_landing = 0.0
  for breeze in 0..=10 {
    var world = World { stock: Stock([:husk]), bodies: [husk] }
    let_fall(edit world, breeze: breeze)
    landing = world.bodies[0].position.x
    expect if breeze == 0 { landing == 700.0 } else { landing > last_landing + 10.0 }
    last_landing = landing
  }
}

test "a heap whose kernels, husks and grit have swapped names goes through cleaning the same" {
  var world = World(1)
  swapped = world.stock.kinds.map(kind => match kind {
    :kernel => Kind.husk
    :husk => :grit
    :grit => :kernel
    else => kind
  })

  var renamed = World { ..world, stock: Stock(swapped) }
  for chore in [Chore.toss, :jiggle, :rub, :pick, :scoop] {
    move = plan(chore, world) else panic("there's something to do each chore to")
    play(edit world, move)
    play(edit renamed, move)
    expect renamed.bodies == world.bodies
  }
}

test "a kernel that comes in low over the rim stays in the tray, and doesn't drop through it" {
  kernel = Body {
    milligrams: 40,
    radius: 2.7,
    place: each(Place.tray, Place.air),
    position: home + rim + xy(0.3, 1.0),
    velocity: xy(-600.0, -600.0),
  }

  var world = World { stock: Stock([:kernel]), bodies: [kernel] }
  hold(edit world, :nothing, 2.0)
  expect world.count(:tray).kernels == 1
}

test "at any pace and in any direction, the tray carries its grain along" {
  direction = heading(F64(each(0..24)) * tau / 24.0)
  speed = each(0.05, 0.5, 5.0, 50.0)
  var world = tray_of(1, [(:kernel, 1)])
  start = world.tray.locate(world.bodies[0].position)
  while speed * world.seconds < 5.0 {
    world.tick(:tray(home + direction * (speed * world.seconds)), 5)
  }

  expect (world.tray.locate(world.bodies[0].position) - start).length() < 2.0
}

test "a tray that's lifted ever so slowly takes its grain with it" {
  var world = tray_of(1, [(:kernel, 3)])
  while world.seconds < 200.0 { world.tick(:tray(home + xy(0.0, 0.09 * world.seconds)), 5) }
  expect world.count(:tray).kernels == 3
  expect world.bodies.all(body => is_in_bowl(body.position, world.tray.position))
}

// The same world, with its first few pieces lying on the ground.
pub fn with_spilled(take world: World, count: Int, position: Vector) -> World {
  for index in 0..count {
    world.bodies[index] = Body { ..world.bodies[index], place: :ground, position }
  }

  world
}
