// The physical side of a piece. A Body doesn't say what kind of piece it is, or which lot it came
// with, so the code that moves bodies can only go by their weight, size and motion.
import ./vector { Vector }

// Lengths are in units of about a millimeter. Gravity is far gentler than the real thing, so that
// there's time to watch a toss.
pub const gravity = 820.0
pub const tick_seconds = 1.0 / 240.0

// The stream runs from the tray's rim to the sack.
pub type Place = tray | air | ground | scoop | first_basket | second_basket | stream | sack

pub data Body {
  milligrams: Int,
  radius: F64,
  place: Place = :tray,
  position: Vector = Vector {},
  velocity: Vector = Vector {},
  // How far it has veered across the wind, away from the viewer.
  depth: F64 = 0.0,
  angle: F64 = 0.0,
  spin: F64 = 0.0,
  // How far the mitt has traveled over it.
  scuffing: F64 = 0.0,
}

// A tick uses no random numbers, so a pour scatters its pieces by the angles that they happen to
// lie at. These two turn at different odd rates, so that they have little to do with each other, or
// with the plain angle that sets a piece's speed.
pub fn Body.scatter_angle(self) -> F64 { @angle * 11.0 }
pub fn Body.second_scatter_angle(self) -> F64 { @angle * 17.0 }

// Whether two bodies have the same weight and size.
pub spec fn same_build(a: Body, b: Body) -> Bool {
  a.milligrams == b.milligrams and identical(a.radius, b.radius)
}
