// The force between two things that touch, as the change that it makes to their relative velocity
// in one tick.
import ./body { tick_seconds }
import ./vector { Vector }

// `push` keeps the surfaces apart, and `grip` keeps them from sliding.
pub data Load { push: F64 = 0.0, grip: F64 = 0.0 }
pub Load is vector

pub fn Load.along(self, normal: Vector) -> Vector { normal * @push + normal.quarter_turn() * @grip }

// A little is dropped between ticks, which damps any trembling.
pub fn Load.eased(self) -> Load { self * 0.95 }

// What the load has to become for the surfaces to stop closing, and to stop sliding as far as
// friction allows.
pub fn Load.resisting(self, velocity: Vector, normal: Vector, overlap: F64, friction: F64) -> Load {
  closing = min(overlap, 0.0) / tick_seconds - velocity.dot(normal)
  push = max(@push + closing, 0.0)
  grip = (@grip - velocity.dot(normal.quarter_turn())).clamp(-friction * push, friction * push)
  Load { push, grip }
}
