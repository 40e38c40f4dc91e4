// Which part of the world is on the screen.
import ../rules/air { floor_width }
import ../rules/vector { Vector, xy }

// `size` and `origin` are in the screen's pixels, and `origin` is where the world's (0, 0) is
// drawn.
pub data Camera { size: Vector, origin: Vector, scale: F64 }

// The height of the strip along the bottom that holds the fan's marks and labels.
pub const marks_pixels = 42.0

// The marks don't shrink with the picture, so they get a strip to themselves. The foreground above
// it has room for the resting scoop, and for a stone that has veered as near as anything can.
pub fn whole_floor(size: Vector) -> Camera {
  above_marks = size - xy(0.0, marks_pixels)
  Camera { ..framing(above_marks, floor_width / 2.0, xy(floor_width, 660.0), 100.0), size }
}

// It's a little upwind of the tray, so that the mitt is in reach.
pub fn close_up(size: Vector, tray_x: F64) -> Camera {
  framing(size, tray_x - 30.0, xy(680.0, 545.0), 65.0)
}

// Shows at least this much of the world, of which `foreground` is in front of the tray. Most of any
// spare height goes to the sky.
fn framing(size: Vector, center_x: F64, least: Vector, foreground: F64) -> Camera {
  scale = max(min(size.x / least.x, size.y / least.y), 0.01)
  spare = size.y - least.y * scale
  Camera {
    size,
    scale,
    origin: xy(size.x / 2.0 - center_x * scale, size.y - foreground * scale - spare / 10.0),
  }
}

pub fn Camera.to_world(self, pixel: Vector) -> Vector {
  xy(pixel.x - @origin.x, @origin.y - pixel.y) / @scale
}

pub fn Camera.to_screen(self, point: Vector) -> Vector { @origin + xy(point.x, -point.y) * @scale }

expect whole_floor(xy(700.0, 372.0)).to_screen(xy(1400.0, 560.0)) == xy(700.0, 0.0)
expect whole_floor(xy(900.0, 372.0)).to_world(xy(100.0, 330.0)) == xy(0.0, -100.0)
