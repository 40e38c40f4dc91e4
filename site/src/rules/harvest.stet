// What comes off the threshing floor. This is the only place where chance comes in.
import math { tau }
import random { Rng }
import ./body { Body, Place }
import ./stock { Kind }
import ./tally { Tally }
import ./tray { Tray, rim }
import ./vector { Vector, xy }

pub const husk_milligrams = 1
pub const husk_radius = 3.1

// How much thicker a kernel is in its coat.
pub const coat_thickness = 1.0

// `place` is where a lot starts.
pub table Lot | title: Str   | place: Place   | pieces: Tally {
  good_wheat  | "Good wheat" | :tray          | Tally { kernels: 360, coated: 40, husks: 170, grit: 60, stones: 5 }
  sweepings   | "Sweepings"  | :first_basket  | Tally { kernels: 180, coated: 120, husks: 100, grit: 150, stones: 10 }
  thin_grain  | "Thin grain" | :second_basket | Tally { kernels: 300, husks: 200, grit: 20 }
}

const thin_milligrams = 10

// Even the smallest thin kernel is too big for the weave.
const thin_radius = 2.5

// The heaviest thin kernel weighs 15, and the lightest of the others 24.
pub fn is_thin(kind: Kind, body: Body) -> Bool { kind == :kernel and body.milligrams < 20 }

table usual_milligrams(kind: Kind) -> Int {
  :kernel => 40
  :coated => 40 + husk_milligrams
  :husk   => husk_milligrams
  :grit   => 24
  :stone  => 3000
}

pub table usual_radius(kind: Kind) -> F64 {
  :kernel => 2.8
  :coated => 2.8 + coat_thickness
  :husk   => husk_radius
  :grit   => 1.5
  :stone  => 9.5
}

pub fn mixed_kinds(lot: Lot, edit rng: Rng) -> List<Kind> {
  var kinds = Kind.all.flat_map(kind => List.filled(lot.pieces.count(kind), kind))
  rng.shuffle(edit kinds)

  // The tray fills from the bottom up, so this buries the stones.
  kinds.sort_by(kind => kind != :stone)
  rng.shuffle(edit kinds[..kinds.size / 4])
  kinds
}

// Makes a body for each piece, and lays them loosely in the tray, in rows from the floor up.
pub fn deal_into_tray(kinds: [Kind], edit rng: Rng) -> List<Body> {
  claim result.size == kinds.size and every body in result { body.place == :tray }

  tray = Tray {}
  var bodies = List<Body>(), spot = xy(-rim.x, 4.0)
  for kind in kinds {
    var body = new_body(usual_milligrams(kind), usual_radius(kind), edit rng)
    loop {
      spot = next_spot(spot, body.radius)
      body.position = tray.position + spot
      if (tray.touch(body)?.overlap else 0.0) < body.radius { break }
    }

    spot.x += body.radius
    bodies.push(body)
  }

  bodies
}

// Makes a body for each piece of a lot that waits in a basket.
pub fn deal_into_basket(lot: Lot, kinds: [Kind], edit rng: Rng) -> List<Body> {
  claim result.size == kinds.size and every body in result { body.place == lot.place }

  var bodies = List<Body>()
  for kind in kinds {
    body = if lot == :thin_grain and kind == :kernel {
      new_body(thin_milligrams, thin_radius, edit rng)
    } else {
      new_body(usual_milligrams(kind), usual_radius(kind), edit rng)
    }

    bodies.push(Body { ..body, place: lot.place })
  }

  bodies
}

fn next_spot(spot: Vector, step: F64) -> Vector {
  if spot.x + step < rim.x { spot + xy(step, 0.0) } else { xy(-rim.x, spot.y + 6.5) }
}

fn new_body(milligrams: Int, radius: F64, edit rng: Rng) -> Body {
  scale = 0.85 + 0.3 * rng.float()
  plumpness = scale * (0.7 + 0.6 * rng.float())
  Body {
    milligrams: (F64(milligrams) * plumpness).ceil().to_int_clamped(),
    radius: radius * scale,
    angle: tau * rng.float(),
  }
}
