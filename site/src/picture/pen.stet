// Small drawing helpers. They all work in the world's coordinates.
import browser
import math { tau }
import random { Rng }
import ../rules/vector { Vector }
import ./camera { Camera }

pub type Pen = CanvasRenderingContext2D

// Sizes a canvas for the screen, wipes it, and returns a pen that draws in the world's coordinates.
pub fn fresh_pen(canvas: HTMLCanvasElement, camera: Camera) -> Pen? {
  ratio = pixel_ratio()
  width = (camera.size.x * ratio).round().to_int_clamped(1, 16_000)
  height = (camera.size.y * ratio).round().to_int_clamped(1, 16_000)
  if canvas.width != width { canvas.width = width }
  if canvas.height != height { canvas.height = height }
  pen = try canvas.get_context("2d")
  pen.reset_transform()
  pen.clear_rect(0, 0, width, height)
  scale = camera.scale * ratio
  pen.set_transform(scale, 0, 0, -scale, camera.origin.x * ratio, camera.origin.y * ratio)
  pen.line_cap = :round
  pen.line_join = :round
  pen
}

// A browser that resets its graphics wipes each canvas, and puts its pen back as new. That undoes
// the round cap from `fresh_pen`, so it shows even if the tab was hidden at the time.
pub fn is_wiped(canvas: HTMLCanvasElement) -> Bool { canvas.get_context("2d")?.line_cap == :butt }

// Paints a picture that doesn't move, and paints it again whenever it's wiped.
pub fn keep_painted(canvas: HTMLCanvasElement, camera: Camera, paint: fn(Pen)) {
  loop {
    paint(fresh_pen(canvas, camera) else return)
    loop {
      _ = await Window.next_frame()
      if is_wiped(canvas) { break }
    }
  }
}

pub fn pixel_ratio() -> F64 { min(window.device_pixel_ratio, 2.0) }

pub fn oval(pen: Pen, center: Vector, radii: Vector, color: Str, angle: F64 = 0.0) {
  pen.fill_style = color
  pen.begin_path()
  pen.ellipse(center.x, center.y, radii.x, radii.y, angle, 0, tau)
  pen.fill()
}

pub fn outline(pen: Pen, points: [Vector]) {
  pen.begin_path()
  for point in points { pen.line_to(point.x, point.y) }
}

pub fn polygon(pen: Pen, points: [Vector], color: Str) {
  outline(pen, points)
  pen.fill_style = color
  pen.fill()
}

pub fn line(pen: Pen, points: [Vector], width: F64, color: Str) {
  outline(pen, points)
  stroke(pen, width, color)
}

pub fn curve(pen: Pen, from: Vector, via: Vector, to: Vector, width: F64, color: Str) {
  pen.begin_path()
  pen.move_to(from.x, from.y)
  pen.quadratic_curve_to(via.x, via.y, to.x, to.y)
  stroke(pen, width, color)
}

pub fn stroke(pen: Pen, width: F64, color: Str) {
  pen.line_width = width
  pen.stroke_style = color
  pen.stroke()
}

pub fn between(edit rng: Rng, low: F64, high: F64) -> F64 { low + (high - low) * rng.float() }
