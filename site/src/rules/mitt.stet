// The leather mitt that rubs coats off.
import ./body { Body, tick_seconds }
import ./harvest { coat_thickness, husk_milligrams, husk_radius }
import ./vector { Vector, xy }

// Where the mitt hangs when it isn't in use.
pub const peg = xy(70.0, 295.0)

pub data Mitt { position: Vector = peg, velocity: Vector = Vector {} }

pub fn Mitt.move_toward(edit self, goal: Vector) {
  @velocity = ((goal - @position) * 22.0).limited_to(1100.0)
  @position += @velocity * tick_seconds
}

// Whether the leather itself is against some piece in the tray.
pub fn Mitt.is_on_heap(self, bodies: [Body]) -> Bool {
  bodies.any(body => {
    offset = body.position - @position
    body.place == :tray and offset.x.abs() < 48.0 and offset.y.abs() < 20.0
  })
}

// A mitt that's on the heap presses on all that's under it, right down to the weave.
pub fn Mitt.presses(self, body: Body) -> Bool {
  offset = body.position - @position
  body.place == :tray and offset.x.abs() < 48.0 and -85.0 < offset.y < 20.0
}

// Drags a piece along a little, and scuffs it.
pub fn Mitt.scuffed(self, take body: Body) -> Body {
  nearness = 1.0 - (body.position.y - @position.y).abs() / 85.0
  body.velocity.x += 0.12 * nearness * (@velocity.x.clamp(-130.0, 130.0) - body.velocity.x)
  body.scuffing += @velocity.length() * tick_seconds
  body
}

// The heavier a kernel is, the tighter its coat fits.
pub fn is_worn_through(body: Body) -> Bool { body.scuffing > 4.5 * F64(body.milligrams) }

// Whether this tick's rubbing is the last that a coat on this body could take.
pub spec fn Mitt.wears_through(self, body: Body) -> Bool {
  @presses(body) and is_worn_through(@scuffed(body))
}

pub spec fn has_lost_coat(kernel: Body, coated: Body) -> Bool {
  kernel.milligrams == coated.milligrams - husk_milligrams
    and identical(kernel.radius, coated.radius - coat_thickness)
}

pub spec fn is_fresh_husk(body: Body) -> Bool {
  body.milligrams == husk_milligrams and body.radius == husk_radius
}

// A freed kernel is lighter and thinner by its coat, and is otherwise as it was.
pub spec fn is_kernel_of(kernel: Body, coated: Body) -> Bool {
  has_lost_coat(kernel, coated)
    and identical(Body { ..kernel, milligrams: coated.milligrams, radius: coated.radius }, coated)
}

// Its husk starts just above it, and moves as it does.
pub spec fn husk_of(coated: Body) -> Body {
  position = coated.position + xy(0.0, coat_thickness)
  Body { ..coated, milligrams: husk_milligrams, radius: husk_radius, position }
}

// The kernel and the husk that a coated kernel comes apart into.
pub fn split(coated: Body) -> (Body, Body) {
  claim result.0.milligrams + result.1.milligrams == coated.milligrams
  claim result.0.place == coated.place and result.1.place == coated.place
  claim is_kernel_of(result.0, coated) and identical(result.1, husk_of(coated))

  kernel = Body {
    ..coated,
    milligrams: coated.milligrams - husk_milligrams,
    radius: coated.radius - coat_thickness,
  }

  husk = Body {
    ..coated,
    milligrams: husk_milligrams,
    radius: husk_radius,
    position: coated.position + xy(0.0, coat_thickness),
  }

  (kernel, husk)
}
