// What each kind of piece looks like.
import browser
import ../rules/body { Body }
import ../rules/harvest { is_thin, usual_radius }
import ../rules/stock { Kind }
import ../rules/vector { Vector, heading, xy }
import ./pen { Pen, curve, line, oval, polygon, stroke }
import ./stamp { Stamp }

const shades = 4

pub type PieceStamps { stamps: List<Stamp>, thin_stamps: List<Stamp> }

pub fn PieceStamps.new(scale: F64) -> PieceStamps {
  var stamps = List<Stamp>()
  for kind in Kind.all {
    for shade in 0..shades {
      stamps.push(
        Stamp(xy(2.6, 1.5), scale * usual_radius(kind), pen => paint_piece(pen, kind, F64(shade)))
      )
    }
  }

  thin_stamps = List.filled_by(shades, shade => {
    Stamp(xy(2.6, 1.5), scale * usual_radius(:kernel), pen => paint_thin_kernel(pen, F64(shade)))
  })

  PieceStamps { stamps, thin_stamps }
}

pub fn PieceStamps.is_wiped(self) -> Bool {
  @stamps.any(stamp => stamp.is_wiped()) or @thin_stamps.any(stamp => stamp.is_wiped())
}

// The ground is seen from a little above, so a piece that has veered away is drawn higher.
pub fn drawn_at(body: Body) -> Vector { body.position + xy(0.0, body.depth) }

pub fn PieceStamps.draw(self, pen: Pen, index: Int, kind: Kind, body: Body) {
  shade = index % shades
  stamp = if is_thin(kind, body) {
    @thin_stamps[shade]
  } else {
    @stamps[Int(kind) * shades + shade]
  }

  stamp.draw(pen, drawn_at(body), body.angle, size: body.radius)
}

// Paints a piece whose radius is 1.
pub fn paint_piece(pen: Pen, kind: Kind, shade: F64) {
  match kind {
    :kernel => paint_kernel(pen, shade)
    :coated => paint_coated(pen, shade)
    :husk => paint_husk(pen, shade)
    :grit => paint_rock(pen, shade, 1.35, 56.0 + 5.0 * shade)
    :stone => paint_rock(pen, shade, 1.1, 50.0 + 3.0 * shade)
  }
}

fn paint_kernel(pen: Pen, shade: F64) {
  oval(pen, xy(0.0, 0.0), xy(1.45, 0.98), "#8a4c12")
  oval(pen, xy(0.0, 0.04), xy(1.33, 0.85), "hsl({35.0 + 2.0 * shade} 88% {52.0 + 3.0 * shade}%)")
  oval(pen, xy(-0.15, 0.38), xy(0.75, 0.26), "rgb(255 236 170 / 0.65)")
  curve(pen, xy(-0.95, -0.05), xy(0.0, -0.3), xy(0.95, -0.05), 0.16, "rgb(140 72 14 / 0.7)")
}

// It's narrow, dull and wrinkled.
pub fn paint_thin_kernel(pen: Pen, shade: F64) {
  side = List.filled_by(9, i => {
    along = F64(i) / 4.0 - 1.0
    xy(1.65 * along, (1.0 - along * along).sqrt() * (if i % 2 == 0 { 0.55 } else { 0.85 }))
  })

  polygon(
    pen,
    side + side.map(point => -point),
    "hsl({24.0 + 2.0 * shade} 58% {46.0 + 3.0 * shade}%)",
  )
  stroke(pen, 0.13, "#5a300e")
  for x in [-0.8, 0.0, 0.8] {
    line(pen, [xy(x - 0.1, -0.4), xy(x + 0.1, 0.4)], 0.14, "#6e3c12")
  }
}

fn paint_coated(pen: Pen, shade: F64) {
  line(pen, [xy(1.0, 0.0), xy(2.5, 0.15)], 0.14, "#c9d089")
  pen.begin_path()
  pen.move_to(-1.45, 0)
  pen.quadratic_curve_to(-0.3, 1.8, 1.55, 0)
  pen.quadratic_curve_to(-0.3, -1.8, -1.45, 0)
  pen.fill_style = "hsl({72.0 + 3.0 * shade} 42% {45.0 + 2.0 * shade}%)"
  pen.fill()
  stroke(pen, 0.13, "#414a1c")
  curve(pen, xy(-1.0, 0.1), xy(-0.2, 0.7), xy(1.1, 0.1), 0.22, "#d6dc98")
}

fn paint_husk(pen: Pen, shade: F64) {
  pen.begin_path()
  pen.move_to(-1.55, 0.55)
  pen.quadratic_curve_to(-0.4, -1.9, 1.8, 0.6)
  pen.quadratic_curve_to(0, 0.1, -1.55, 0.55)
  pen.fill_style = "hsl(46 62% {80.0 + 3.5 * shade}%)"
  pen.fill()
  stroke(pen, 0.11, "rgb(110 80 40 / 0.7)")
}

fn paint_rock(pen: Pen, shade: F64, size: F64, lightness: F64) {
  corners = List.filled_by(9, i => {
    heading(0.7 * F64(i)) * (size * (1.0 + 0.09 * (F64(i * i) + 2.0 * shade).sin()))
  })

  polygon(pen, corners, "hsl(218 16% {lightness - 20.0}%)")
  polygon(pen, corners.map(corner => corner * 0.87), "hsl(214 16% {lightness}%)")
  polygon(pen, corners[..5].map(corner => corner * 0.7), "hsl(210 20% {lightness + 14.0}%)")
}
