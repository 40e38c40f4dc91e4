// The things that show how hard the wind is blowing.
import browser
import ../rules/vector { Vector, heading, xy }
import ./pen { Pen, curve, line, oval }

pub const pole_top = xy(70.0, 420.0)

pub fn draw_pole(pen: Pen, wind: F64, seconds: F64) {
  foot = xy(pole_top.x - 8.0, 55.0)
  oval(pen, foot - xy(10.0, 3.0), xy(26.0, 4.0), "rgb(15 8 10 / 0.4)")
  draw_ribbon(pen, pole_top - xy(0.0, 22.0), wind * 0.85, seconds + 0.37, "#d9b981")
  draw_ribbon(pen, pole_top - xy(0.0, 8.0), wind, seconds, "#d2553a")
  line(pen, [foot, pole_top], 7.0, "#33211a")
  line(pen, [foot + xy(2.5, 0.0), pole_top + xy(2.5, 0.0)], 1.6, "#a5734a")
}

// A ribbon hangs limp in still air, and streams out level in a gale.
fn draw_ribbon(pen: Pen, knot: Vector, wind: F64, seconds: F64, color: Str) {
  droop = (-90.0).atan2(wind + 12.0)
  var point = knot
  for link in 0..20 {
    along = F64(link) / 20.0
    flutter = min(wind / 450.0, 0.8) * (0.2 + along) * (9.0 * along - 8.0 * seconds).sin()
    next = point + heading(droop + flutter) * 5.0
    line(pen, [point, next], 8.0 - 6.0 * along, color)
    point = next
  }
}

// Faint streaks ride the wind, which has blown for this distance so far.
pub fn draw_streaks(pen: Pen, wind: F64, blown: F64) {
  for index in 0..22 {
    x = (blown * (0.8 + 0.02 * F64(index)) + 617.0 * F64(index)).floor_mod(2000.0) - 300.0
    start = xy(x, 240.0 + F64(index * 137 % 340) + 12.0 * (x / 170.0).sin())
    span = xy(wind * 0.3, 5.0 * (x / 170.0).cos())
    opacity = min(wind / 2000.0, 0.16) * (x / 210.0 + F64(index)).sin().abs()
    curve(
      pen,
      start,
      start + span / 2.0 + xy(0.0, 4.0),
      start + span,
      1.0,
      "rgb(255 240 220 / {opacity})",
    )
  }
}
