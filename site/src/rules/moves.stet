// The practiced moves that the buttons play. They only lead the hands, just as the pointer does.
import math { tau }
import ./tray { home, weave_height, with_room }
import ./vector { xy }
import ./world { Grip, World }

pub type Chore = toss | jiggle | rub | pick | scoop | fill | bag

// `x` is where the tray was when the move began.
pub type Move =
  | toss(x: F64)
  | jiggle(x: F64)
  | rub(x: F64, tops: List<F64>)
  | pick(stones: List<Int>)
  | scoop(patch: F64)

// The move that does a chore, or none if there's nothing to do it to. Fill and Bag never have one,
// since the world does the pouring.
pub fn plan(chore: Chore, world: World) -> Move? {
  x = world.tray.position.x
  match chore {
    :toss => :toss(x)
    :jiggle => :jiggle(x)
    :rub => :rub(x, heap_tops(world))
    :scoop => :scoop(try richest_patch(world))
    :pick => if world.loose_stones().is_empty() { none } else { :pick(world.loose_stones()) }
    :fill | :bag => none
  }
}

// What the hands are doing this long into the move, or none once it's over.
pub fn Move.grip_at(self, seconds: F64) -> Grip? {
  match self {
    :toss(x) => toss(x, seconds)
    :jiggle(x) => jiggle(x, seconds)
    :rub(x, tops) => rub(x, tops, seconds)
    :scoop(patch) => scoop(patch, seconds)
    :pick(stones) => :stone(try stones.get((seconds / 0.3).to_int_clamped()))
  }
}

// The tray dips, flicks up, and sinks back to wait for the grain.
fn toss(x: F64, seconds: F64) -> Grip? {
  if seconds < 0.35 { return :tray(xy(x, home.y - 100.0 * seconds)) }
  if seconds < 0.7 { return :tray(xy(x, home.y + 95.0)) }
  if seconds < 2.4 { return :tray(xy(x, home.y + 95.0 * max(1.7 - seconds, 0.0))) }
  none
}

const jiggle_reach = 18.0

// The shaking swells and dies away, so that the tray ends where it began. At the end of the floor
// it steps in first, since half a stroke leaves grit lodged in the heap.
fn jiggle(x: F64, seconds: F64) -> Grip? {
  if seconds >= 3.0 { return none }
  reach = jiggle_reach * min(2.0 * seconds, 1.0) * (4.0 * (2.85 - seconds)).clamp(0.0, 1.0)
  :tray(xy(with_room(x, jiggle_reach) + reach * (4.5 * tau * seconds).sin(), home.y))
}

// The mitt works across the top of the heap in small circles. It lingers at each end, where the
// pieces are under it for the least time.
fn rub(x: F64, tops: [F64], seconds: F64) -> Grip? {
  if seconds >= 3.2 { return none }
  turn = 3.0 * tau * seconds
  along = (150.0 * seconds - 255.0).clamp(-190.0, 190.0) + 36.0 * turn.sin()
  top = tops[((along + rub_reach) / top_spacing).round().to_int_clamped()]
  :mitt(xy(x + along, home.y + top + 5.0 * turn.cos()))
}

const rub_reach = 240.0
const top_spacing = 20.0

// The height of the heap, or of the weave where it's bare, from one end of a rub to the other.
fn heap_tops(world: World) -> List<F64> {
  heap = world.bodies.filter(body => body.place == :tray)
  spots = heap.map(body => world.tray.locate(body.position))
  List.filled_by((2.0 * rub_reach / top_spacing).to_int_clamped() + 1, index => {
    along = F64(index) * top_spacing - rub_reach
    nearby = spots.filter(spot => (spot.x - along).abs() < top_spacing)
    nearby.map(spot => spot.y).max() else weave_height(along)
  })
}

fn scoop(x: F64, seconds: F64) -> Grip? {
  if seconds < 0.8 { return :scoop(xy(x + 40.0 - 100.0 * seconds, 0.0)) }
  if seconds < 2.4 { :nothing } else { none }
}

// Where the most spilled grain lies, or if there's none, the most of anything.
fn richest_patch(world: World) -> F64? {
  wants_grain = world.count(:ground).grain() > 0
  var spots = List<F64>()
  for index, body in world.bodies {
    is_wanted = world.stock.kinds[index].is_grain() or not wants_grain
    if body.place == :ground and is_wanted { spots.push(body.position.x) }
  }

  spots.max_by(spot => spots.count(other => (other - spot).abs() < 80.0))
}
