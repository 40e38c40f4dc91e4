// How a basket is poured into the tray, and the tray into the sack. Each comes to the tray,
// wherever that has been carried.
import ./body { Body, Place, gravity, same_build, tick_seconds }
import ./tray { Tray, headroom, home, rim, weave_height }
import ./vector { Vector, heading, xy }

// `stand` is where its mouth is when it isn't in use, which is upwind of the fan.
pub table Vessel | place: Place   | depth: F64 | stand: Vector {
  first_basket   | :first_basket  | 46.0       | xy(248.0, 88.0)
  second_basket  | :second_basket | 46.0       | xy(166.0, 88.0)
  sack           | :sack          | 84.0       | xy(78.0, 108.0)
}

pub const mouth_half_width = 36.0

// `seconds` is how long it has been going on.
pub data Pour { vessel: Vessel, seconds: F64 = 0.0 }

const pour_seconds = 3.5
const travel_seconds = 0.7

// This runs from 0 to 1 as the vessel comes to the tray, and back again as it leaves.
fn Pour.nearness(self) -> F64 {
  share = (min(@seconds, pour_seconds - @seconds) / travel_seconds).clamp(0.0, 1.0)
  share * share * (3.0 - 2.0 * share)
}

// The pour a tick later, or none if it's over. It's never over with a piece still to go.
pub fn Pour.after_tick(self, bodies: [Body]) -> Pour? {
  claim if result is some(later) {
    later.vessel == @vessel
  } else {
    every body in bodies { not @has_yet_to_move(body) }
  }

  if @seconds >= pour_seconds and not bodies.any(body => @has_yet_to_move(body)) { return none }
  Pour { ..self, seconds: @seconds + tick_seconds }
}

fn Pour.has_yet_to_move(self, body: Body) -> Bool {
  if @vessel == :sack { body.place is :tray | :stream } else { body.place == @vessel.place }
}

// A vessel stands at the back of the floor, and so looks larger when it's brought forward.
pub data Pose { mouth: Vector, angle: F64 = 0.0, size: F64 = 1.0 }
pub Pose is vector

// Where a spot on the vessel is, measured from the middle of its mouth.
pub fn Pose.point_at(self, spot: Vector) -> Vector {
  across = heading(@angle) * @size
  @mouth + across * spot.x + across.quarter_turn() * spot.y
}

pub fn Vessel.pose(self, pour: Pour?, tray: Tray) -> Pose {
  standing = Pose { mouth: @stand }
  current = pour else return standing
  if current.vessel != self { return standing }
  standing + (current.working_pose(tray) - standing) * current.nearness()
}

fn Pour.working_pose(self, tray: Tray) -> Pose {
  if @vessel == :sack { return Pose { mouth: sack_mouth(tray), size: 1.25 } }
  (angle, size) = (-1.4, 1.6)
  Pose { mouth: @lip(tray) - heading(angle) * (mouth_half_width * size), angle, size }
}

// The basket sways to spread its load. Its lip is in the tray's mouth, where no wind can reach.
fn Pour.lip(self, tray: Tray) -> Vector {
  tray.position + xy(90.0 * (5.0 * @seconds).sin() - 10.0, rim.y + headroom / 2.0)
}

const pieces_a_second = 300.0
const empty_after_seconds = 2.6

// Lets the basket's pieces go, in order, for the tray to catch.
pub fn Pour.empty_basket(self, tray: Tray, edit bodies: [Body]) {
  claim every i, was in old bodies { same_build(bodies[i], was) }
  claim every i, was in old bodies {
    identical(bodies[i], was) or (was.place == @vessel.place and bodies[i].place == :air)
  }

  lip = @lip(tray)
  var to_keep = (empty_after_seconds - @seconds) * pieces_a_second
  for index in reverse 0..bodies.size {
    if bodies[index].place != @vessel.place { continue }
    to_keep -= 1.0
    if to_keep < 0.0 { tip_out(edit bodies[index], lip, tray) }
  }
}

fn tip_out(edit body: Body, lip: Vector, tray: Tray) {
  body.position =
    lip + xy(14.0 * body.scatter_angle().sin(), 4.0 * body.second_scatter_angle().sin())
  body.velocity = tray.velocity + xy(30.0 + 50.0 * body.angle.sin(), -140.0)
  body.place = :air
}

// It's under the upwind rim of a tray that's tipped.
fn sack_mouth(tray: Tray) -> Vector { xy(tray.position.x - 210.0, 62.0) }

// Raises the tray and tips it over the sack. Its heap goes with it, and slides toward the rim.
pub fn Pour.empty_tray(self, edit tray: Tray, edit bodies: [Body]) {
  claim every i, was in old bodies { same_build(bodies[i], was) }
  claim every i, was in old bodies {
    match was.place {
      :tray => bodies[i].place == (if tray.has_lost(bodies[i]) { Place.stream } else { Place.tray })
      :stream => bodies[i].place is :stream | :sack
      else => identical(bodies[i], was)
    }
  }

  before = copy tray
  tray.move_toward(xy(tray.position.x, home.y + 150.0 * @nearness()), lean: 0.9 * @nearness())
  speed = 900.0 * (@seconds - 0.4).clamp(0.0, 0.4)
  for edit body in bodies {
    if body.place == :stream {
      run_down(edit body, sack_mouth(tray))
    } else if body.place == :tray {
      body.position = tray.point_at(slid(before.locate(body.position), speed * tick_seconds))
      body.velocity = xy(0.0, -0.5 * speed)
      if tray.has_lost(body) { body.place = :stream }
    }
  }
}

// A spot in the heap, once it has slid this far along the weave. The heap thins as it goes.
fn slid(spot: Vector, distance: F64) -> Vector {
  slope = weave_height(spot.x) - weave_height(spot.x - 1.0)
  x = spot.x - distance / xy(1.0, slope).length()
  height = max(spot.y - weave_height(spot.x), 2.0)
  xy(x, weave_height(x) + height * (1.0 - 0.002 * distance))
}

// The stream is out of the wind, and draws in toward the sack's mouth.
fn run_down(edit body: Body, mouth: Vector) {
  aim = mouth.x + 20.0 * body.scatter_angle().sin()
  body.velocity = xy(9.0 * (aim - body.position.x), body.velocity.y - gravity * tick_seconds)
  body.position += body.velocity * tick_seconds
  if body.position.y <= mouth.y { body.place = :sack }
}
