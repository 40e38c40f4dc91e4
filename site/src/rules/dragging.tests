import ./body { Body }
import ./playing { hold, let_fall, play, positions_of, tray_of }
import ./scoop { Scoop }
import ./tray { home }
import ./vector { xy }

test "a press on a buried stone takes the tray, and a tap on one that has risen flicks it out" {
  var world = World(1)
  buried = world.bodies[positions_of(world, :stone, :tray)[0]].position
  expect target_at(world, buried, 12.0) == :tray(home - buried)

  play(edit world, :jiggle(home.x))
  hold(edit world, :nothing, 0.5)
  stone = world.loose_stones()[0]
  point = world.bodies[stone].position + xy(0.0, 15.0)
  var drag = Drag(target_at(world, point, 12.0) else panic("the stone is there"), point)
  drag.let_go()
  while drag.next_grip() is some(grip) { world.tick(grip, 5) }
  let_fall(edit world)
  expect positions_of(world, :stone, :ground) == [stone]
}

test "the sky can't be grabbed" { expect target_at(World(1), xy(900.0, 400.0), 12.0) is none }

type Along = Int where 0 <= it <= 1400

table Height    | y: F64 {
  front         | -60.0
  middle        | 0.0
  back          | 99.9
  barely_lifted | 100.0
  over_tray     | 320.0
}

// The pointer jumps here, and stays for some ticks. With none, it moves on within the same frame.
data Visit { x: Along, height: Height, ticks: Pause }
type Pause = Int where 0 <= it <= 40

// The pointer's places along the floor, from each time that it comes down until it's next lifted.
fn strokes(path: [Vector]) -> List<List<F64>> {
  var found: List<List<F64>> = [[]]
  for point in path {
    if point.y < 100.0 { found[found.size - 1].push(point.x) } else { found.push([]) }
  }

  found.filter(stroke => not stroke.is_empty())
}

// Whether the scoop reaches `x` anywhere between two of these places.
fn reaches(places: [F64], x: F64, reach: F64) -> Bool {
  places.any(place => place - reach <= x) and places.any(place => x <= place + reach)
}

test "however the pointer moves, the scoop takes the ground that it was down on, and no other" (
  start: Along,
  visits: List<Visit>,
) {
  var drag = Drag(:ground, xy(F64(start), 0.0)), path: List<Vector> = [xy(F64(start), 0.0)]
  var grips = List<Grip>()
  for visit in visits {
    point = xy(F64(visit.x), visit.height.y)
    path.push(point)
    drag.move_to(point)
    for _ in 0..visit.ticks { grips.push(drag.next_grip() else panic("it's still held")) }
  }

  drag.let_go()
  while drag.next_grip() is some(grip) { grips.push(grip) }
  expect grips.last() == Grip.scoop(path[path.size - 1])

  laid = List.filled_by(70, i => {
    Body { milligrams: 24, radius: 1.5, place: :ground, position: xy(20.0 * F64(i) + 5.5, 0.0) }
  })

  var scoop = Scoop {}, bodies = copy laid
  for grip in grips {
    :scoop(spot) = grip else panic("only the scoop is held")
    scoop.sweep(spot, edit bodies)
  }

  // The hand may cut the corner where a fast stroke doubles back, but it misses neither end.
  swept = strokes(path)
  for index, piece in laid {
    x = piece.position.x
    if swept.any(stroke => reaches([stroke[0], stroke[stroke.size - 1]], x, 0.0)) {
      expect bodies[index].place == :scoop
    }

    if not swept.any(stroke => reaches(stroke, x, 42.0)) { expect bodies[index] == piece }
  }
}

test "a tap on a vessel asks for its chore, and one on the ground just in front of it doesn't" {
  var world = tray_of(1, [(:kernel, 5)])
  taps = [xy(78.0, 30.0), xy(78.0, 10.0), xy(166.0, 65.0), xy(248.0, 65.0), xy(248.0, 25.0)]
  expect taps.map(point => tapped_at(world, point, 45.0))
    == [some(Chore.bag), none, some(Chore.fill), some(Chore.fill), none]

  // The sack is in front of a basket while it's being filled.
  world.begin_bagging()
  hold(edit world, :nothing, 1.0)
  expect tapped_at(world, xy(180.0, 55.0), 12.0) == :bag
}
