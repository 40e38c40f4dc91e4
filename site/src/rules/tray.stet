// The tray, in cross section: a flat floor that curves up to a rim at each end.
import ./air { floor_width }
import ./body { Body, tick_seconds }
import ./vector { Vector, heading, xy }

pub const flat_half_width = 95.0
pub const bend_radius = 160.0
pub const bend_angle = 1.13

pub const rim =
  xy(flat_half_width + bend_radius * bend_angle.sin(), bend_radius * (1.0 - bend_angle.cos()))

// A heap may stand this far above the rim, and still be in the tray.
pub const headroom = 26.0

// Only a piece under this radius fits through the gaps in the weave.
pub const gap_radius = 2.0

// Grit this near the weave can find its way out. The middle of a jiggled heap packs solid to a
// depth of about 20, so with any less, grit could lodge on top of that for good.
const sifting_depth = 26.0

pub const home = xy(400.0, 120.0)

// The hands follow their goal like a spring that doesn't overshoot.
const quickness = 30.0
const strongest_lift = 7000.0
const top_speed = xy(340.0, 640.0)

// `position` is the middle of the floor, and `across` points along it.
pub data Tray {
  position: Vector = home,
  velocity: Vector = Vector {},
  tilt: F64 = 0.0,
  tilt_speed: F64 = 0.0,
  across: Vector = xy(1.0, 0.0),
}

// How high the weave is above the floor, this far along from its middle.
pub fn weave_height(along: F64) -> F64 {
  past_flat = min(along.abs(), rim.x) - min(along.abs(), flat_half_width)
  bend_radius - (bend_radius * bend_radius - past_flat * past_flat).sqrt()
}

// The tray stays over the floor, and clear of the ground.
fn within_reach(goal: Vector) -> Vector { xy(with_room(goal.x, 0.0), goal.y.clamp(45.0, 380.0)) }

// The nearest place to `x` from which the tray can go this far each way.
pub fn with_room(x: F64, room: F64) -> F64 {
  margin = rim.x + 20.0 + room
  x.clamp(margin, floor_width - margin)
}

// `lean` is how far the hands tip it, with the upwind rim down.
pub fn Tray.move_toward(edit self, goal: Vector, lean: F64 = 0.0) {
  pull = (within_reach(goal) - @position) * (quickness * quickness) - @velocity * (2.0 * quickness)
  wanted = @velocity + xy(pull.x, min(pull.y, strongest_lift)) * tick_seconds
  @velocity =
    xy(wanted.x.clamp(-top_speed.x, top_speed.x), wanted.y.clamp(-top_speed.y, top_speed.y))

  // The tray never creeps, since a heap at rest wouldn't go with it.
  if @is_moving() { @position += @velocity * tick_seconds } else { @velocity = Vector {} }

  // The wrists give a little, so the leading edge dips.
  @tilt_speed = (lean - 0.0002 * @velocity.x - @tilt) * 12.0
  @tilt += @tilt_speed * tick_seconds
  @across = heading(@tilt)
}

pub fn Tray.is_moving(self) -> Bool { @velocity.length() > 0.1 }

// A tray that's let go drifts gently back to waist height.
pub fn Tray.resting_goal(self) -> Vector {
  @position + xy(0.0, (home.y - @position.y).clamp(-10.0, 6.0))
}

// Where a point is, measured along and up from the middle of the tray's floor.
pub fn Tray.locate(self, point: Vector) -> Vector {
  offset = point - @position
  xy(offset.dot(@across), offset.dot(@across.quarter_turn()))
}

// The point that `locate` would find at this spot.
pub fn Tray.point_at(self, spot: Vector) -> Vector {
  @position + @across * spot.x + @across.quarter_turn() * spot.y
}

pub fn Tray.velocity_at(self, point: Vector) -> Vector {
  @velocity + (point - @position).quarter_turn() * @tilt_speed
}

// The only way in is down through the mouth. Anything else passes behind the tray.
pub fn Tray.catches(self, body: Body) -> Bool {
  at = @locate(body.position)
  if at.y >= rim.y { return not @has_lost(body) and body.velocity.y < @velocity.y }

  // A piece that comes in low over the rim can be past the mouth within one tick.
  step = (body.velocity - @velocity_at(body.position)) * tick_seconds
  @locate(body.position - step).y >= rim.y and @toward_center(body).length() <= bend_radius
}

// Whether a piece that was in the tray has gone out of the top, or over the rim.
pub fn Tray.has_lost(self, body: Body) -> Bool {
  at = @locate(body.position)
  at.y > rim.y + headroom or (at.x.abs() > rim.x and at.y > rim.y)
}

// Whether a piece is over the rim, out of the top, or small enough for the weave.
pub spec fn Tray.lets_out(self, body: Body) -> Bool { @has_lost(body) or body.radius < gap_radius }

// `inward` is the direction in which the weave pushes.
pub data Touch { inward: Vector, overlap: F64 }

// However far a piece has sunk into the weave, it's pushed back inside, so none can be knocked
// through.
pub fn Tray.touch(self, body: Body) -> Touch? {
  to_center = @toward_center(body)
  distance = to_center.length()
  overlap = distance + body.radius - bend_radius
  if overlap < -0.5 { return none }
  inward = (@across * to_center.x + @across.quarter_turn() * to_center.y) / distance
  Touch { inward, overlap }
}

// All of the weave is `bend_radius` from a line above the floor. This leads from a piece to that
// line.
fn Tray.toward_center(self, body: Body) -> Vector {
  at = @locate(body.position)
  xy(at.x.clamp(-flat_half_width, flat_half_width), bend_radius) - at
}

// Whether a piece drops between the last few layers, and out through the weave. It stays wedged
// unless the tray is being shaken, and even then it has to meet a gap at just the right angle.
pub fn Tray.lets_through(self, body: Body) -> Bool {
  claim if result { body.radius < gap_radius }

  if not (body.radius < gap_radius and @velocity.x.abs() > 40.0) { return false }
  is_near_weave = bend_radius - @toward_center(body).length() < sifting_depth
  is_near_weave and (body.angle + body.position.x).floor_mod(1.0) < 0.006
}
