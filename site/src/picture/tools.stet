// The hand tools.
import browser
import ../rules/vector { xy }
import ./pen { Pen, curve, line, oval, stroke }

pub const mitt_reach = xy(66.0, 40.0)

// The mitt lies flat, with its cuff upwind.
pub fn paint_mitt(pen: Pen) {
  curve(pen, xy(-44.0, 8.0), xy(-80.0, 0.0), xy(-44.0, -4.0), 2.0, "#d9b981")
  oval(pen, xy(-6.0, 21.0), xy(20.0, 9.5), "#4a2412", angle: 0.55)
  oval(pen, xy(-6.0, 21.0), xy(18.5, 8.0), "#b06a38", angle: 0.55)
  pen.begin_path()
  pen.move_to(-36, 15)
  pen.bezier_curve_to(0, 22, 46, 26, 46, 1)
  pen.bezier_curve_to(46, -20, 0, -18, -36, -11)
  pen.fill_style = "#c47d45"
  pen.fill()
  stroke(pen, 1.5, "#4a2412")
  oval(pen, xy(14.0, 8.0), xy(22.0, 5.5), "rgb(255 210 150 / 0.28)")
  line(pen, [xy(-39.0, -9.0), xy(-39.0, 13.0)], 14.0, "#4a2412")
  line(pen, [xy(-39.0, -9.0), xy(-39.0, 13.0)], 11.0, "#ecd9b0")
  pen.set_line_dash([2.5, 4.0])
  curve(pen, xy(-28.0, -7.0), xy(42.0, -19.0), xy(40.0, 5.0), 1.1, "#f4e0b8")
}

pub const scoop_reach = xy(100.0, 36.0)

// The scoop is carved from one piece of wood, and its lip faces upwind.
pub fn paint_scoop(pen: Pen) {
  line(pen, [xy(40.0, 6.0), xy(90.0, 22.0)], 11.0, "#3c2311")
  line(pen, [xy(40.0, 6.0), xy(90.0, 22.0)], 8.0, "#b98650")
  pen.begin_path()
  pen.move_to(-52, 2)
  pen.bezier_curve_to(-30, -22, 48, -26, 47, 12)
  pen.fill_style = "#b98650"
  pen.fill()
  stroke(pen, 1.5, "#3c2311")
  curve(pen, xy(-28.0, -7.0), xy(12.0, -16.0), xy(37.0, -2.0), 0.9, "#8a5a2c")
  oval(pen, xy(-2.5, 7.0), xy(50.0, 11.0), "#dcb078", angle: 0.1)
  oval(pen, xy(-3.5, 7.0), xy(46.5, 8.5), "#5e3a1c", angle: 0.1)
}
