// The baskets and the sack. Like the tray they're cut away, so that how full they are shows. Each
// is painted with its mouth at (0, 0).
import browser
import random
import ../rules/harvest { Lot, usual_radius }
import ../rules/pour { Pose, Vessel, mouth_half_width }
import ../rules/stock { Kind }
import ../rules/tally { Tally }
import ../rules/vector { Vector, xy }
import ./pen { Pen, between, curve, line, outline, oval, polygon, stroke }
import ./pieces { paint_piece, paint_thin_kernel }
import ./stamp { Stamp }

const reach = xy(52.0, 94.0)

// The sack is full when it has the whole harvest.
table when_full(vessel: Vessel) -> Tally {
  :first_basket  => Lot.sweepings.pieces
  :second_basket => Lot.thin_grain.pieces
  :sack          => Tally { kernels: 1000 }
}

pub type VesselStamps { vessel: Vessel, empty: Stamp, contents: Stamp }

pub fn VesselStamps.new(vessel: Vessel, scale: F64) -> VesselStamps {
  VesselStamps {
    vessel,
    empty: Stamp(reach, scale, pen => if vessel == :sack {
      paint_sack(pen)
    } else {
      paint_basket(pen)
    }),
    contents: Stamp(reach, scale, pen => paint_contents(pen, vessel)),
  }
}

pub fn VesselStamps.is_wiped(self) -> Bool { @empty.is_wiped() or @contents.is_wiped() }

// What it holds lies level, however it's tipped.
pub fn VesselStamps.draw(self, pen: Pen, pose: Pose, pieces: Int) {
  @empty.draw(pen, pose.mouth, pose.angle, size: pose.size)
  if pieces == 0 { return }
  heights = hollow(@vessel).map(spot => pose.point_at(spot).y).sorted()
  (bottom, top) = (heights[0], heights[heights.size - 1])
  share = F64(pieces) / F64(when_full(@vessel).total())
  pen.save()
  pen.begin_path()
  pen.rect(pose.mouth.x - 200.0, bottom, 400, (top - bottom) * (0.05 + 0.95 * share))
  pen.clip()
  @contents.draw(pen, pose.mouth, pose.angle, size: pose.size)
  pen.restore()
}

// The outline of the part that's cut away.
fn hollow(vessel: Vessel) -> List<Vector> {
  mirrored(
    if vessel == :sack {
      [xy(19.0, -13.0), xy(27.0, -32.0), xy(31.0, -52.0), xy(29.0, -68.0), xy(21.0, -76.0)]
    } else {
      [xy(31.0, -2.0), xy(31.0, -14.0), xy(29.0, -26.0), xy(26.0, -35.0), xy(20.0, -41.0)]
    }
  )
}

fn mirrored(side: [Vector]) -> List<Vector> {
  side + side.reversed().map(point => xy(-point.x, point.y))
}

fn paint_basket(pen: Pen) {
  curve(pen, xy(-33.0, 0.0), xy(0.0, 46.0), xy(33.0, 0.0), 5.0, "#3c2311")
  curve(pen, xy(-33.0, 0.0), xy(0.0, 46.0), xy(33.0, 0.0), 3.0, "#b07e45")
  wall =
    mirrored([xy(34.0, 0.0), xy(34.0, -14.0), xy(32.0, -27.0), xy(28.0, -37.0), xy(21.0, -44.0)])
  polygon(pen, wall, "#24140b")
  for course in 0..9 {
    y = -3.0 - 4.5 * F64(course)
    half_width = 31.0 - 0.13 * F64(course * course)
    pen.set_line_dash([5.0, 4.5])
    pen.line_dash_offset = 4.75 * F64(course)
    line(pen, [xy(-half_width, y), xy(half_width, y)], 3.2, "hsl(28 48% {31 - course}%)")
  }

  pen.set_line_dash([])
  line(pen, wall, 7.0, "#3c2311")
  line(pen, wall, 4.5, "#c2914f")
  pen.set_line_dash([0.1, 5.0])
  line(pen, wall, 2.4, "#7a4a24")
  pen.set_line_dash([])
  paint_brim(pen, 4.5, "#b07e45")
}

fn paint_sack(pen: Pen) {
  pen.begin_path()
  pen.move_to(-28, -2)
  pen.bezier_curve_to(-30, -25, -48, -50, -38, -76)
  pen.line_to(-44, -86)
  pen.quadratic_curve_to(0, -81, 44, -86)
  pen.line_to(38, -76)
  pen.bezier_curve_to(48, -50, 30, -25, 28, -2)
  pen.fill_style = "#c9ad7c"
  pen.fill()
  stroke(pen, 1.5, "#4d3820")
  polygon(pen, hollow(:sack), "#4d3820")
  pen.close_path()
  pen.set_line_dash([2.5, 3.5])
  stroke(pen, 2.0, "#8f6f42")
  pen.set_line_dash([])
  oval(pen, xy(0.0, 2.0), xy(mouth_half_width - 2.0, 7.5), "#b39463")
  oval(pen, xy(0.0, 2.0), xy(mouth_half_width - 6.0, 5.0), "#2c1d10")
  paint_brim(pen, 7.0, "#e0c898")
}

fn paint_brim(pen: Pen, width: F64, color: Str) {
  (from, to) = (xy(2.0 - mouth_half_width, 0.0), xy(mouth_half_width - 2.0, 0.0))
  curve(pen, from, xy(0.0, -width), to, width + 2.5, "#3c2311")
  curve(pen, from, xy(0.0, -width), to, width, color)
}

// This is a sample of the mix, since there's no room to draw every piece.
fn paint_contents(pen: Pen, vessel: Vessel) {
  outline(pen, hollow(vessel))
  pen.clip()
  polygon(pen, hollow(vessel), "#6b4a22")
  kinds = Kind.all.flat_map(kind => List.filled(when_full(vessel).count(kind), kind))
  var rng = random.new(3)
  for _ in 0..(if vessel == :sack { 520 } else { 260 }) {
    kind = kinds[rng.below(kinds.size)]
    pen.save()
    pen.translate(between(edit rng, -32.0, 32.0), between(edit rng, -vessel.depth, 0.0))
    pen.rotate(between(edit rng, 0.0, 6.0))
    pen.scale(0.75 * usual_radius(kind), 0.75 * usual_radius(kind))
    shade = F64(rng.below(4))
    if vessel == :second_basket and kind == :kernel {
      paint_thin_kernel(pen, shade)
    } else {
      paint_piece(pen, kind, shade)
    }

    pen.restore()
  }
}
