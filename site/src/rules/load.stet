// The force between two things that touch, as the change that it makes to their relative velocity
// in one tick.
import ./body { tick_seconds }
import ./vector { Vector }

// `push` keeps the surfaces apart, and `grip` keeps them from sliding.
pub data Load { push: F64 = 0.0, grip: F64 = 0.0 }

pub fn Load.along(self, normal: Vector) -> Vector { normal * @push + normal.quarter_turn() * @grip }

// A little is dropped between ticks, which damps any trembling.
pub fn Load.eased(self) -> Load { Load { push: @push * 0.95, grip: @grip * 0.95 } }

// Adjusts the load so that the surfaces stop closing, and stop sliding as far as friction allows.
// Returns the change that this makes to `velocity`.
pub fn Load.resist(
  edit self,
  velocity: Vector,
  normal: Vector,
  overlap: F64,
  friction: F64,
) -> Vector {
  closing = min(overlap, 0.0) / tick_seconds - velocity.dot(normal)
  push = max(@push + closing, 0.0)
  grip = (@grip - velocity.dot(normal.quarter_turn())).clamp(-friction * push, friction * push)
  change = Load { push: push - @push, grip: grip - @grip }
  @push = push
  @grip = grip
  change.along(normal)
}
