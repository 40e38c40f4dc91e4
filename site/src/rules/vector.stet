// A position or a velocity. x runs downwind, and y runs up from the ground.
pub data Vector { x: F64 = 0.0, y: F64 = 0.0 }
pub Vector is vector

pub fn xy(x: F64, y: F64) -> Vector { Vector { x, y } }

// The vector of length 1 at this angle, counterclockwise from downwind.
pub fn heading(angle: F64) -> Vector { xy(angle.cos(), angle.sin()) }

pub fn Vector.dot(self, other: Vector) -> F64 { @x * other.x + @y * other.y }
pub fn Vector.length(self) -> F64 { @dot(self).sqrt() }
pub fn Vector.quarter_turn(self) -> Vector { xy(-@y, @x) }

pub fn Vector.limited_to(self, limit: F64) -> Vector {
  length = @length()
  if length > limit { self * (limit / length) } else { self }
}
