// The purity counts the pieces that are marked as in the tray. These tests follow every piece by
// its position, and check its mark and where it's drawn after every tick. They measure the tray
// afresh, and so share none of its code.
import random
import ../picture/layers { layer_of }
import ./air { Breeze }
import ./body { Body, tick_seconds }
import ./moves { Move, plan }
import ./playing { tray_of, wild_grip }
import ./tray { Tray, home }
import ./vector { Vector, xy }
import ./world { Grip, World }

// The weave is flat for 95 each way, and then bends up through 1.13 radians, at a radius of 160.
const rim = xy(95.0 + 160.0 * 1.13.sin(), 160.0 - 160.0 * 1.13.cos())
const top_of_heap = rim.y + 26.0

fn seen_from(tray: Tray, body: Body) -> Vector {
  offset = body.position - tray.position
  (cos, sin) = (tray.tilt.cos(), tray.tilt.sin())
  xy((offset.x * cos + offset.y * sin).abs(), offset.y * cos - offset.x * sin)
}

// How far inside the weave a point below the rim is. It's negative outside.
fn clearance(at: Vector) -> F64 { 160.0 - xy(max(at.x - 95.0, 0.0), 160.0 - at.y).length() }

// A piece that's `passing` may be within the tray's outline without lying in it. It came from
// beside or below the tray, or it's on its way out through the weave or in the fingers.
type Onlooker { world: World, passing: List<Bool> = [] }

// The tray works out from its speed where its rim was a tick ago, and can be out by this much.
const too_close_to_call = 0.05

fn Onlooker.tick(edit self, grip: Grip, breeze: Breeze = 5) {
  last_seen = @world.bodies.map(body => (body.place, seen_from(@world.tray, body)))
  @passing.grow_by(last_seen.size - @passing.size, false)
  @world.tick(grip, breeze)
  for index, (last_place, last_at) in last_seen {
    body = @world.bodies[index]
    at = seen_from(@world.tray, body)
    was_passing = @passing[index]
    @passing[index] = at.y < rim.y and body.place is :air | :ground
    @check_drawing(index, at, grip)
    if body.place is :scoop | :first_basket | :second_basket { continue }
    if (last_at.y - rim.y).abs() < too_close_to_call { continue }

    if at.y >= rim.y {
      // Over the mouth, only a piece that's rising can be unmarked.
      if at.x > rim.x or at.y > top_of_heap {
        expect body.place == :air
      } else if body.velocity.y < @world.tray.velocity.y {
        expect body.place == :tray
      }
    } else if body.place == :tray {
      // A piece can sink one step into the weave before it's pushed back.
      expect clearance(at) > -body.velocity.length() * tick_seconds and not was_passing
    } else if last_place == :tray {
      is_sifted = body.radius < 2.0 and clearance(at) < 26.0
      expect is_sifted or (body.radius > 6.0 and grip == :stone(index))
    } else {
      expect clearance(at) < 0.0 or was_passing
    }
  }
}

// Below the rim, the tray shows just what it counts, and a stone that the fingers are throwing out.
// Above the rim, it hides nothing.
fn Onlooker.check_drawing(self, index: Int, at: Vector, grip: Grip) {
  body = @world.bodies[index]
  is_thrown = grip == :stone(index) and body.velocity.y > 0.0
  is_in_view = body.place == :tray or (body.place == :air and (at.y > rim.y or is_thrown))
  expect (layer_of(@world, index) == :tray) == is_in_view
}

fn Onlooker.hold(edit self, grip: Grip, seconds: F64, breeze: Breeze = 5) {
  end = @world.seconds + seconds
  while @world.seconds < end { @tick(grip, breeze: breeze) }
}

fn Onlooker.play(edit self, move: Move) {
  start = @world.seconds
  while move.grip_at(@world.seconds - start) is some(grip) { @tick(grip) }
}

test "all through a toss, what's counted is what lies in the tray" {
  var onlooker = Onlooker { world: World(each(1, 2)) }
  onlooker.play(:toss(home.x))
  expect onlooker.world.count(:tray).husks < 120
}

test "all through a jiggle, a pick and a rub, what's counted is what lies in the tray" {
  var onlooker = Onlooker { world: World(each(1, 2)) }
  onlooker.play(:jiggle(home.x))
  onlooker.play(:pick(onlooker.world.loose_stones()))
  onlooker.play(plan(:rub, onlooker.world) else panic("it can always rub"))
  left = onlooker.world.count(:tray)
  expect left.grit < 40 and left.stones < 5 and left.coated < 20
}

// Tosses the heap, takes the tray out from under it, and scoops up all that has landed by then.
fn Onlooker.spill_and_gather(edit self, seconds: F64) {
  @hold(:tray(home + xy(0.0, 200.0)), 0.6)
  @hold(:tray(xy(1100.0, 45.0)), seconds)
  for x in 0..=1400 by 20 { @tick(:scoop(xy(F64(x), 0.0))) }
  expect @world.count(:scoop).total() > 300
}

test "all through a spill and a pour, what's counted is what lies in the tray" {
  var onlooker = Onlooker { world: World(each(1, 2)) }
  onlooker.spill_and_gather(8.0)
  onlooker.hold(:nothing, 6.0)
  expect onlooker.world.count(:tray).total() == 635
}

test "all through a basket's pour, what's counted is what lies in the tray" {
  var onlooker = Onlooker { world: tray_of(each(1, 2), [(:kernel, 100)], waiting: [:sweepings]) }
  onlooker.world.begin_filling()
  onlooker.hold(:nothing, 5.0, breeze: 10)
  expect onlooker.world.count(:tray).total() == 660
}

test "all through a pour into a tray that's waved about, what's counted is what lies in it" {
  set_time_limit(240s)
  seed = each(0..8)
  var onlooker = Onlooker { world: World(seed) }, rng = random.new(seed)
  onlooker.spill_and_gather(2.5)
  for _ in 0..20 {
    goal = xy(1000.0 + 100.0 * rng.float(), 45.0 + 150.0 * rng.float())
    onlooker.hold(:tray(goal), 0.4 * rng.float())
  }
}

test "all through wild play, what's counted is what lies in the tray" {
  set_time_limit(240s)
  seed = each(0..30)
  var onlooker = Onlooker { world: World(seed) }, rng = random.new(seed)
  for _ in 0..30 {
    onlooker.hold(wild_grip(edit rng), 0.4 * rng.float(), breeze: rng.below(11))
  }
}
