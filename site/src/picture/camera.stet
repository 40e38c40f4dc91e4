// Which part of the world is on the screen.
import ../rules/air { floor_width }
import ../rules/vector { Vector, xy }

// `size` and `origin` are in the screen's pixels, and `origin` is where the world's (0, 0) is
// drawn.
pub data Camera { size: Vector, origin: Vector, scale: F64 }

pub fn whole_floor(size: Vector) -> Camera {
  framing(size, floor_width / 2.0, xy(floor_width, 680.0), 120.0)
}

// It's a little upwind of the tray, so that the mitt is in reach.
pub fn close_up(size: Vector, tray_x: F64) -> Camera {
  framing(size, tray_x - 30.0, xy(680.0, 545.0), 65.0)
}

// Shows at least this much of the world, of which `foreground` is in front of the tray. Most of any
// spare height goes to the sky.
fn framing(size: Vector, center_x: F64, least: Vector, foreground: F64) -> Camera {
  scale = max(min(size.x / least.x, size.y / least.y), 0.01)
  spare = size.y - least.y * scale
  Camera {
    size,
    scale,
    origin: xy(size.x / 2.0 - center_x * scale, size.y - foreground * scale - spare / 10.0),
  }
}

pub fn Camera.to_world(self, pixel: Vector) -> Vector {
  xy(pixel.x - @origin.x, @origin.y - pixel.y) / @scale
}

pub fn Camera.to_screen(self, point: Vector) -> Vector { @origin + xy(point.x, -point.y) * @scale }

expect whole_floor(xy(700.0, 340.0)).to_screen(xy(1400.0, 560.0)) == xy(700.0, 0.0)
expect whole_floor(xy(900.0, 340.0)).to_world(xy(100.0, 340.0)) == xy(0.0, -120.0)
