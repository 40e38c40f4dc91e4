// The woven tray. Its near half is cut away, so that the whole depth of the heap shows.
import browser
import math { pi }
import ../rules/tray { bend_angle, bend_radius, flat_half_width, rim }
import ../rules/vector { Vector, xy }
import ./pen { Pen, curve, line, oval, polygon }

pub const reach = xy(rim.x + 50.0, rim.y + 45.0)

const stakes = 40
const courses = 17

// The point this far outside the cut edge. `along` runs from -1 at one rim to 1 at the other.
fn edge(along: F64, outside: F64) -> Vector {
  distance = along.abs() * (flat_half_width + bend_radius * bend_angle)
  angle = max(distance - flat_half_width, 0.0) / bend_radius
  x = min(distance, flat_half_width) + (bend_radius + outside) * angle.sin()
  xy(x.copysign(along), bend_radius - (bend_radius + outside) * angle.cos())
}

fn far_rim(along: F64) -> Vector {
  xy((rim.x + 5.0) * (along * pi / 2.0).sin(), rim.y + 28.0 * (along * pi / 2.0).cos())
}

// A point on the far wall, from a `height` of 0 at the cut edge to 1 at the rim.
fn wall(along: F64, height: F64) -> Vector {
  edge(along, 3.0) * (1.0 - height) + far_rim(along) * height
}

fn stake(index: Int) -> F64 { 2.0 * F64(index) / F64(stakes) - 1.0 }

pub fn paint_inside(pen: Pen) {
  top = List.filled_by(stakes + 1, i => far_rim(stake(i)))
  polygon(pen, top + List.filled_by(stakes + 1, i => wall(-stake(i), 0.0)), "#24140b")
  for course in 0..courses {
    for index in 0..stakes { paint_strand(pen, course, index) }
  }

  line(pen, top, 9.0, "#3c2311")
  line(pen, top, 6.5, "#b07e45")
  for point in top {
    line(pen, [point + xy(-1.5, -3.0), point + xy(1.5, 3.0)], 2.2, "#6a3a1c")
  }
}

// Each strand goes over one stake and under the next. Two courses near the rim are dyed red.
fn paint_strand(pen: Pen, course: Int, index: Int) {
  height = (F64(course) + 0.5) / F64(courses)
  along = stake(index) + 1.0 / F64(stakes)
  width = (wall(along, 1.0) - wall(along, 0.0)).y / F64(courses)
  lightness =
    13.0 + 19.0 * height - 3.0 * along + (if (course + index) % 2 == 0 { 6.0 } else { 0.0 })
  hue = if course is 13 | 14 { 10 } else { 28 }
  ends = [wall(along - 0.017, height), wall(along + 0.017, height)]
  line(pen, ends, 0.8 * width, "hsl({hue} 48% {lightness}%)")
}

pub fn paint_edge(pen: Pen) {
  middle = List.filled_by(stakes + 1, i => edge(stake(i), 6.5))
  line(pen, middle, 14.0, "#3c2311")
  for index in 0..2 * stakes - 1 {
    along = F64(index) / F64(stakes) - 1.0
    tip = edge(along + 0.04, 6.5)
    line(pen, [edge(along, 11.0), tip], 3.2, "hsl(30 48% {39 + index * 7 % 8}%)")
    line(pen, [edge(along, 2.2), tip], 3.2, "hsl(34 54% {52 + index * 5 % 9}%)")
  }

  for side in [-1.0, 1.0] { paint_handle(pen, side) }
}

fn paint_handle(pen: Pen, side: F64) {
  (from, via, to) = (edge(side, 8.0), edge(0.94 * side, 62.0), edge(0.84 * side, 12.0))
  curve(pen, from, via, to, 7.0, "#3c2311")
  curve(pen, from, via, to, 4.5, "#a4482b")
  oval(pen, edge(side, 6.5), xy(8.5, 8.5), "#3c2311")
  oval(pen, edge(side, 6.5), xy(7.0, 7.0), "#cf9f5e")
  oval(pen, edge(side, 6.5), xy(3.0, 3.0), "#8a5a2c")
}
