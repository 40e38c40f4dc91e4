// How the air moves over the threshing floor.
import ./vector { Vector, xy }

pub const floor_width = 1400.0

// `wind` is the speed of the breeze in the open. A rising tray pushes a column of air up ahead of
// it, at a speed of `draft`.
pub data Air { wind: F64 = 0.0, draft: F64 = 0.0, tray_x: F64 = 0.0 }

const tray_reach = 420.0

// How much of the breeze is blocked where the winnower stands.
const shelter = 0.62

pub fn Air.velocity_at(self, point: Vector) -> Vector {
  off_center = min((point.x - @tray_x).abs() / tray_reach, 1.0)
  nearness = 1.0 - off_center * off_center
  xy(@wind * exposure(point) * (1.0 - shelter * nearness), @draft * nearness)
}

// The breeze slackens near the ground, and dies away toward the far end of the floor.
fn exposure(point: Vector) -> F64 {
  (0.35 + point.y / 220.0).clamp(0.0, 1.0)
    * ((floor_width - 30.0 - point.x) / 420.0).clamp(0.0, 1.0)
}

pub type Breeze = Int where 0 <= it <= 10

// The wind's speed at a moment. Gusts come and go by the clock, and not by chance.
pub fn wind_speed(breeze: Breeze, seconds: F64) -> F64 {
  gust = 0.16 * (seconds * 0.7).sin() + 0.09 * (seconds * 1.9).sin()
  F64(breeze) * 52.0 * (1.0 + gust)
}

pub table describe(breeze: Breeze) -> Str {
  0     => "Still"
  1..=3 => "Faint"
  4..=6 => "Steady"
  7..=8 => "Brisk"
  else  => "Gusty"
}
