// The physical side of a piece. A Body doesn't say what kind of piece it is, so the code that moves
// bodies can only go by their weight, size and motion.
import ./vector { Vector }

pub type Place = tray | air | ground | scoop

pub data Body {
  milligrams: Int,
  radius: F64,
  place: Place = :tray,
  position: Vector = Vector {},
  velocity: Vector = Vector {},
}
