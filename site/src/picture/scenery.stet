// The evening landscape. It never moves, so it has a canvas of its own.
import browser
import math { tau }
import random { Rng }
import ../rules/air { floor_width }
import ../rules/vector { Vector, heading, xy }
import ./pen { Pen, between, curve, line, oval, polygon }

// The landscape runs well past the floor, for wide screens.
const left = -3000.0
const right = 4400.0
const horizon = 215.0
const sun = xy(1010.0, 292.0)
const floor_center = xy(floor_width / 2.0, -6.0)
const floor_radii = xy(900.0, 122.0)

pub fn draw_scenery(pen: Pen) {
  var rng = random.new(11)
  draw_sky(pen)
  draw_clouds(pen, edit rng)
  draw_hills(pen, 310.0, 46.0, 0.9, "#6b5068")
  draw_hills(pen, 262.0, 28.0, 2.0, "#523f58")
  draw_hills(pen, 230.0, 13.0, 5.2, "#3e3347")
  draw_field(pen, edit rng)
  draw_floor(pen, edit rng)
  draw_curb(pen, edit rng)
}

fn draw_sky(pen: Pen) {
  sky = pen.create_linear_gradient(0, horizon, 0, 900)
  sky.add_color_stop(0, "#c98468")
  sky.add_color_stop(0.17, "#94677a")
  sky.add_color_stop(0.38, "#4a5078")
  sky.add_color_stop(0.65, "#263659")
  sky.add_color_stop(1, "#182542")
  pen.fill_style = sky
  pen.fill_rect(left, horizon, right - left, 6000)

  glow = pen.create_radial_gradient(sun.x, sun.y, 20, sun.x, sun.y - 90.0, 560)
  glow.add_color_stop(0, "rgb(255 205 125 / 0.95)")
  glow.add_color_stop(0.25, "rgb(248 155 95 / 0.45)")
  glow.add_color_stop(1, "rgb(230 120 100 / 0)")
  pen.fill_style = glow
  pen.fill_rect(sun.x - 600.0, horizon, 1200, 600)
  oval(pen, sun, xy(34.0, 34.0), "#ffeab8")
}

fn draw_clouds(pen: Pen, edit rng: Rng) {
  for _ in 0..46 {
    center = xy(between(edit rng, left, right), between(edit rng, 360.0, 680.0))
    for _ in 0..7 {
      offset = xy(between(edit rng, -110.0, 110.0), between(edit rng, -9.0, 9.0))
      radii = xy(between(edit rng, 60.0, 160.0), between(edit rng, 2.0, 6.0))
      oval(pen, center + offset, radii, "rgb(255 190 160 / 0.055)")
    }
  }
}

fn draw_hills(pen: Pen, height: F64, swell: F64, phase: F64, color: Str) {
  ridge = List.filled_by(741, i => {
    x = left + 10.0 * F64(i)
    xy(x, height + swell * ((x / 270.0 + phase).sin() + 0.25 * (x / 83.0 + 3.0 * phase).sin()))
  })

  polygon(pen, ridge + [xy(right, 0.0), xy(left, 0.0)], color)
}

fn draw_field(pen: Pen, edit rng: Rng) {
  for _ in 0..50 {
    draw_cypress(pen, between(edit rng, left, right), between(edit rng, 14.0, 30.0))
  }

  field = pen.create_linear_gradient(0, horizon, 0, -120)
  field.add_color_stop(0, "#7d5a38")
  field.add_color_stop(0.35, "#59402a")
  field.add_color_stop(1, "#2f2219")
  pen.fill_style = field
  pen.fill_rect(left, horizon, right - left, -2000)

  for _ in 0..5000 {
    foot = xy(between(edit rng, -600.0, 2000.0), between(edit rng, -260.0, horizon - 4.0))
    height = min((horizon + 20.0 - foot.y) / 20.0, 10.0)
    line(pen, [foot, foot + xy(between(edit rng, -2.0, 2.0), height)], 0.8, "rgb(214 160 84 / 0.2)")
  }

  for y in [200.0, 180.0, 150.0] {
    size = (horizon + 14.0 - y) * 0.62
    var x = left
    while x < right {
      x += size * between(edit rng, 3.5, 6.5)
      draw_stook(pen, xy(x, y), size, edit rng)
    }
  }
}

fn draw_cypress(pen: Pen, x: F64, height: F64) {
  oval(pen, xy(x, horizon + 0.4 * height), xy(height / 5.0, height), "#2c2838")
  oval(pen, xy(x + 13.0, horizon), xy(height / 1.8, height / 2.6), "#2c2838")
}

// A stook is a few sheaves that have been stood together to dry.
fn draw_stook(pen: Pen, foot: Vector, size: F64, edit rng: Rng) {
  oval(pen, foot - xy(size * 0.4, 1.0), xy(size * 0.85, size * 0.08), "rgb(30 20 25 / 0.3)")
  for _ in 0..34 {
    side = between(edit rng, -1.0, 1.0)
    top = foot + xy(side * 0.24, between(edit rng, 0.9, 1.05) - 0.12 * side * side) * size
    waist = foot + xy(-side * 0.06, 0.72) * size
    color = "hsl(33 44% {34.0 + 9.0 * side + between(edit rng, -3.0, 3.0)}%)"
    curve(pen, foot + xy(side * 0.42 * size, 0.0), waist, top, size / 20.0, color)
  }
}

fn draw_floor(pen: Pen, edit rng: Rng) {
  oval(pen, floor_center, floor_radii, "#47302a")
  for _ in 0..260 {
    radii = xy(between(edit rng, 20.0, 90.0), between(edit rng, 1.5, 7.0))
    color = if rng.chance(0.5) { "rgb(160 100 70 / 0.06)" } else { "rgb(25 12 15 / 0.07)" }
    oval(pen, on_floor(tau * rng.float(), 0.92 * rng.float().sqrt()), radii, color)
  }
}

// The stones round the floor are laid from the back to the front, so that the near ones overlap.
fn draw_curb(pen: Pen, edit rng: Rng) {
  spots = List.filled_by(190, i => on_floor(tau * F64(i) / 190.0, 1.0))
  for spot in spots.sorted_by(spot => -spot.y) {
    radii = xy(between(edit rng, 14.0, 19.0), between(edit rng, 5.0, 7.5))
    lightness = between(edit rng, 21.0, 28.0)
    oval(pen, spot + xy(0.5, 1.5), radii, "hsl(24 26% {lightness + 14.0}%)")
    oval(pen, spot, radii, "hsl(10 13% {lightness}%)")
  }
}

fn on_floor(angle: F64, reach: F64) -> Vector {
  direction = heading(angle) * reach
  floor_center + xy(direction.x * floor_radii.x, direction.y * floor_radii.y)
}
