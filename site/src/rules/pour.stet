// How a basket is poured into the tray. It comes to the tray, wherever that has been carried.
import ./body { Body, Place, same_build }
import ./tray { Tray, headroom, rim }
import ./vector { Vector, heading, xy }

// `stand` is where its mouth is when it isn't in use, which is upwind of the fan.
pub table Vessel | place: Place | stand: Vector {
  first_basket | :first_basket | xy(248.0, 88.0)
  second_basket | :second_basket | xy(166.0, 88.0)
}

pub const mouth_half_width = 36.0

// `seconds` is how long it has been going on.
pub data Pour { vessel: Vessel, seconds: F64 = 0.0 }

const pour_seconds = 3.5
const travel_seconds = 0.7

// This runs from 0 to 1 as the vessel comes to the tray, and back again as it leaves.
fn Pour.nearness(self) -> F64 {
  share = (min(@seconds, pour_seconds - @seconds) / travel_seconds).clamp(0.0, 1.0)
  share * share * (3.0 - 2.0 * share)
}

pub fn Pour.is_over(self, bodies: [Body]) -> Bool {
  @seconds >= pour_seconds and not bodies.any(body => body.place == @vessel.place)
}

// A vessel stands at the back of the floor, and so looks larger when it's brought forward.
pub data Pose { mouth: Vector, angle: F64 = 0.0, size: F64 = 1.0 }
pub Pose is vector

pub fn Vessel.pose(self, pour: Pour?, tray: Tray) -> Pose {
  standing = Pose { mouth: @stand }
  current = pour else return standing
  if current.vessel != self { return standing }
  (angle, size) = (-1.4, 1.6)
  mouth = current.lip(tray) - heading(angle) * (mouth_half_width * size)
  standing + (Pose { mouth, angle, size } - standing) * current.nearness()
}

// The basket sways to spread its load. Its lip is in the tray's mouth, where no wind can reach.
fn Pour.lip(self, tray: Tray) -> Vector {
  tray.position + xy(90.0 * (5.0 * @seconds).sin() - 10.0, rim.y + headroom / 2.0)
}

const pieces_a_second = 300.0
const empty_after_seconds = 2.6

// Lets the basket's pieces go, in order, for the tray to catch.
pub fn Pour.empty_basket(self, tray: Tray, edit bodies: [Body]) {
  claim every i, was in old bodies {
    identical(bodies[i], was)
      or (was.place == @vessel.place and bodies[i].place == :air and same_build(bodies[i], was))
  }

  lip = @lip(tray)
  var to_keep = (empty_after_seconds - @seconds) * pieces_a_second
  for index in reverse 0..bodies.size {
    if bodies[index].place != @vessel.place { continue }
    to_keep -= 1.0
    if to_keep < 0.0 { tip_out(edit bodies[index], lip, tray) }
  }
}

fn tip_out(edit body: Body, lip: Vector, tray: Tray) {
  body.position = lip + xy(14.0 * (body.angle * 11.0).sin(), 4.0 * (body.angle * 17.0).sin())
  body.velocity = tray.velocity + xy(30.0 + 50.0 * body.angle.sin(), -140.0)
  body.place = :air
}
