// The scoop, which gathers pieces from the ground and pours them back into the tray.
import ./body { Body, same_build, tick_seconds }
import ./flight { take_off }
import ./tray { Tray, headroom, rim }
import ./vector { Vector, heading, xy }

// Where the scoop lies when it isn't in use.
pub const resting_place = xy(270.0, -50.0)

// It takes a whole strip of the fan, from front to back, and this far to each side.
pub const strip_reach = 42.0

// Any higher than this, a press doesn't take up the scoop, and one that's held is lifted.
pub fn is_on_floor(point: Vector) -> Bool { point.y < 100.0 }

// `tip` runs from 0 when it's level to 1 when it's pouring.
pub data Scoop { position: Vector = resting_place, tip: F64 = 0.0 }

// Whether a scoop that's held at this spot is down on the strip where a piece lies.
pub spec fn lies_in_strip(body: Body, spot: Vector) -> Bool {
  body.place == :ground and spot.y < 100.0 and (body.position.x - spot.x).abs() <= 42.0
}

// Takes the scoop to a spot, and gathers what's there if that's on the floor. Nothing is picked up
// on the way.
pub fn Scoop.sweep(edit self, spot: Vector, edit bodies: [Body]) {
  claim every i, was in old bodies {
    if was.place == :scoop or lies_in_strip(was, spot) {
      bodies[i].place == :scoop and same_build(bodies[i], was)
    } else {
      identical(bodies[i], was)
    }
  }

  if not is_on_floor(spot) {
    @carry(spot, 0.0, 25.0, edit bodies)
    return
  }

  for edit body in bodies {
    if body.place == :ground and (body.position.x - spot.x).abs() <= strip_reach {
      body.place = :scoop
    }
  }

  @carry(xy(spot.x, spot.y.clamp(-70.0, 50.0)), 0.0, 25.0, edit bodies)
}

// A scoop that's let go empties itself into the tray, and then goes back to its place.
pub fn Scoop.finish(edit self, tray: Tray, edit bodies: [Body]) {
  claim every i, was in old bodies { same_build(bodies[i], was) }
  claim every i, was in old bodies {
    if was.place == :scoop { bodies[i].place is :scoop | :air } else { identical(bodies[i], was) }
  }

  top = bodies.find_last_where(body => body.place == :scoop) else {
    @carry(resting_place, 0.0, 4.0, edit bodies)
    return
  }

  // It sways as it pours, to spread its load along the tray.
  sway = 60.0 * (F64(bodies.count(body => body.place == :scoop)) / 50.0).sin()
  above_tray = tray.position + xy(70.0 + sway, rim.y + headroom + 70.0)
  is_there = (above_tray - @position).length() < 70.0
  @carry(above_tray, if is_there { 1.0 } else { 0.0 }, 5.0, edit bodies)
  if is_there and @tip > 0.9 { @pour(edit bodies[top]) }
}

fn Scoop.pour(self, edit body: Body) {
  body.position = @position + xy(-42.0, -20.0) + heading(body.scatter_angle()) * 7.0
  body.velocity = xy(-60.0 + 40.0 * body.angle.sin(), -40.0)
  take_off(edit body)
}

fn Scoop.carry(edit self, goal: Vector, tip: F64, quickness: F64, edit bodies: [Body]) {
  claim every i, was in old bodies { same_build(bodies[i], was) and bodies[i].place == was.place }
  claim every i, was in old bodies { was.place == :scoop or identical(bodies[i], was) }

  @position += (goal - @position) * (quickness * tick_seconds)
  @tip += (tip - @tip) * 8.0 * tick_seconds
  var rank = 0.0
  for edit body in bodies {
    if body.place != :scoop { continue }
    body.position += (@position + @mound(rank) - body.position) * 0.3
    body.depth *= 0.9
    rank += 1.0
  }
}

pub fn Scoop.angle(self) -> F64 { 0.5 * @tip }

// Where the piece with this rank sits, in a mound that grows from the middle out.
fn Scoop.mound(self, rank: F64) -> Vector {
  spot = heading(rank * 2.4) * (7.0 * rank.pow(0.27))
  across = heading(@angle())
  across * spot.x + across.quarter_turn() * (4.0 + 0.8 * spot.y.abs())
}
