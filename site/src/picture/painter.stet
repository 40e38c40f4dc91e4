// Draws everything that moves, from the back to the front.
import browser
import math { tau }
import ../rules/body { Body, Place }
import ../rules/mitt { Mitt, peg }
import ../rules/pour { Vessel }
import ../rules/tray { Tray, rim }
import ../rules/vector { xy }
import ../rules/world { World }
import ./layers { layer_of }
import ./pen { Pen, oval, stroke }
import ./pieces { PieceStamps }
import ./stamp { Stamp }
import ./tools
import ./vessels { VesselStamps }
import ./windmarks
import ./woven_tray

// Its stamps suit a camera with this `scale`.
pub type Painter {
  pub readonly scale: F64,
  pieces: PieceStamps,
  tray_inside: Stamp,
  tray_edge: Stamp,
  mitt: Stamp,
  scoop: Stamp,
  vessels: List<VesselStamps>,
}

pub fn Painter.new(scale: F64) -> Painter {
  Painter {
    scale,
    pieces: PieceStamps(scale),
    tray_inside: Stamp(woven_tray.reach, scale, woven_tray.paint_inside),
    tray_edge: Stamp(woven_tray.reach, scale, woven_tray.paint_edge),
    mitt: Stamp(tools.mitt_reach, scale, tools.paint_mitt),
    scoop: Stamp(tools.scoop_reach, scale, tools.paint_scoop),
    vessels: Vessel.all.map(vessel => VesselStamps(vessel, scale)),
  }
}

pub fn Painter.is_wiped(self) -> Bool {
  @pieces.is_wiped()
    or [@tray_inside, @tray_edge, @mitt, @scoop].any(stamp => stamp.is_wiped())
    or @vessels.any(stamps => stamps.is_wiped())
}

pub fn Painter.draw(self, pen: Pen, world: World) {
  windmarks.draw_streaks(pen, world.air.wind, world.blown)
  windmarks.draw_pole(pen, world.air.wind, world.seconds)
  draw_shadow(pen, world.tray)
  for vessel in Vessel.all {
    if vessel != world.pour?.vessel { @draw_vessel(pen, world, vessel) }
  }

  @draw_pieces(pen, world, :ground)
  @draw_pieces(pen, world, :air)
  @tray_inside.draw(pen, world.tray.position, world.tray.tilt)
  @draw_pieces(pen, world, :tray)
  @tray_edge.draw(pen, world.tray.position, world.tray.tilt)
  for index in world.loose_stones() { draw_ring(pen, world.bodies[index]) }
  @scoop.draw(pen, world.scoop.position, world.scoop.angle())
  @draw_pieces(pen, world, :scoop)
  @mitt.draw(pen, world.mitt.position, mitt_angle(world.mitt))
  if world.pour is some(pour) {
    @draw_vessel(pen, world, pour.vessel)
    @draw_pieces(pen, world, :stream)
  }
}

fn Painter.draw_vessel(self, pen: Pen, world: World, vessel: Vessel) {
  pose = vessel.pose(world.pour, world.tray)
  @vessels[Int(vessel)].draw(pen, pose, world.count(vessel.place).total())
}

// The mitt swings down to hang by its cuff as it nears the peg.
fn mitt_angle(mitt: Mitt) -> F64 {
  -1.55 * max(1.0 - (mitt.position - peg).length() / 110.0, 0.0)
}

fn Painter.draw_pieces(self, pen: Pen, world: World, layer: Place) {
  for index, body in world.bodies {
    if layer_of(world, index) == layer { @pieces.draw(pen, index, world.stock.kinds[index], body) }
  }
}

// A ring marks a stone that can be picked out.
fn draw_ring(pen: Pen, stone: Body) {
  pen.begin_path()
  pen.arc(stone.position.x, stone.position.y, stone.radius + 5.0, 0, tau)
  stroke(pen, 1.5, "rgb(255 248 230 / 0.85)")
}

fn draw_shadow(pen: Pen, tray: Tray) {
  center = xy(tray.position.x - 0.2 * tray.position.y, -4.0)
  for ring in 0..5 {
    oval(pen, center, xy(rim.x, 30.0) * (1.0 - 0.07 * F64(ring)), "rgb(15 8 10 / 0.08)")
  }
}
