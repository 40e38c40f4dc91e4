// A small picture that's painted once, and then copied to the screen as often as it's needed.
import browser
import ../rules/vector { Vector }
import ./camera { Camera }
import ./pen { Pen, fresh_pen, is_wiped }

// The picture reaches this far each way from its own (0, 0).
pub type Stamp { canvas: HTMLCanvasElement, reach: Vector }

// `scale` is the camera's. The stamp is a little finer than that, so that it stays sharp when it's
// turned.
pub fn Stamp.new(reach: Vector, scale: F64, paint: fn(Pen)) -> Stamp {
  canvas = document.create_element("canvas")
  fine = scale * 1.6
  camera = Camera { size: reach * (2.0 * fine), origin: reach * fine, scale: fine }
  if fresh_pen(canvas, camera) is some(pen) { paint(pen) }
  Stamp { canvas, reach }
}

pub fn Stamp.is_wiped(self) -> Bool { is_wiped(@canvas) }

pub fn Stamp.draw(self, pen: Pen, at: Vector, angle: F64, size: F64 = 1.0) {
  (cos, sin) = (angle.cos() * size, angle.sin() * size)
  pen.save()
  pen.transform(cos, sin, sin, -cos, at.x, at.y)
  pen.draw_image(@canvas, -@reach.x, -@reach.y, 2.0 * @reach.x, 2.0 * @reach.y)
  pen.restore()
}
