// What a press takes hold of, and how a drag leads the hands.
import ./body { tick_seconds }
import ./moves { Chore }
import ./pour { Vessel, mouth_half_width }
import ./scoop { is_on_floor }
import ./tray { headroom, rim }
import ./vector { Vector, xy }
import ./world { Grip, World }

// `offset` leads from the pointer to the tray, so that the tray doesn't jump when it's grabbed.
pub type Target = tray(offset: Vector) | mitt | stone(Int) | ground

// The chore that dragging it does. The tray could be tossed or jiggled.
pub fn Target.chore(self) -> Chore? {
  match self {
    :tray(_) => none
    :mitt => :rub
    :stone(_) => :pick
    :ground => :scoop
  }
}

// `slack` is how far a press may miss a small thing by.
pub fn target_at(world: World, point: Vector, slack: F64) -> Target? {
  claim if world.is_pouring() { result is none }

  if world.is_pouring() { return none }
  nearest = world.loose_stones().min_by(index => (world.bodies[index].position - point).length())
  if nearest is some(index) {
    stone = world.bodies[index]
    if (stone.position - point).length() < stone.radius + slack { return :stone(index) }
  }

  if (world.mitt.position - point).length() < 42.0 + slack { return :mitt }
  at = world.tray.locate(point)
  if at.x.abs() < rim.x + 40.0 and -30.0 < at.y < rim.y + headroom + 30.0 {
    return :tray(world.tray.position - point)
  }

  if is_on_floor(point) { :ground } else { none }
}

// The chore that a tap here asks for, if it's on a basket or the sack. Bagging is for good, so a
// tap on the ground beside the sack gets no slack. The sack is tried first, as it passes in front.
pub fn tapped_at(world: World, point: Vector, slack: F64) -> Chore? {
  if target_at(world, point, slack) is some(:stone(_)) { return none }
  for vessel in Vessel.all.reversed() {
    pose = vessel.pose(world.pour, world.tray)
    offset = (point - pose.point_at(xy(0.0, -vessel.depth / 2.0))) / pose.size
    if offset.x.abs() < mouth_half_width + 5.0 and offset.y.abs() < vessel.depth / 2.0 + 5.0 {
      return if vessel == :sack { :bag } else { :fill }
    }
  }

  none
}

// A flick or a tap can be over within one frame, so the hands follow through for a moment.
const follow_through_seconds = 0.22

const longest_step = 40.0

// `hand` chases `pointer` a little at a time, so that a fast sweep skips none of the ground. On its
// way it calls at `stops`, where the scoop was lifted and put down, so that it doesn't cut across
// ground that the pointer passed over.
pub type Drag {
  target: Target,
  pointer: Vector,
  hand: Vector,
  stops: Deque<Vector> = Deque(),
  seconds_left: F64? = none,
}

pub fn Drag.new(target: Target, point: Vector) -> Drag {
  Drag { target, pointer: point, hand: point }
}

pub fn Drag.move_to(edit self, point: Vector) {
  if @target == :ground and is_on_floor(point) != is_on_floor(@pointer) {
    @stops.push_back(@pointer)
    @stops.push_back(point)
  }

  @pointer = point
}

pub fn Drag.let_go(edit self) { @seconds_left = follow_through_seconds }

// The grip for the next tick, or none once the drag is over.
pub fn Drag.next_grip(edit self) -> Grip? {
  if @seconds_left is some(left) and @stops.is_empty() {
    if left <= 0.0 { return none }
    @seconds_left = left - tick_seconds
  }

  @move_hand()
  match @target {
    :tray(offset) => :tray(@hand + offset)
    :mitt => :mitt(@hand)
    :stone(index) => :stone(index)
    :ground => :scoop(@hand)
  }
}

fn Drag.move_hand(edit self) {
  goal = @stops.first() else @pointer

  // A lifted scoop has no ground to cover, so it goes straight there.
  is_lifted = @target == :ground and not (is_on_floor(@hand) and is_on_floor(goal))
  if is_lifted or (goal - @hand).length() <= longest_step {
    @hand = goal
    _ = @stops.pop_front()
  } else {
    @hand += (goal - @hand).limited_to(longest_step)
  }
}
