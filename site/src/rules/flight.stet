// How a piece flies and lands. Pieces in the air pass each other, as they do in a real curtain of
// grain, so each one's path depends on just itself and the air.
import ./air { Air, floor_width }
import ./body { Body, gravity, tick_seconds }
import ./vector { heading, xy }

const air_thickness = 0.7
const fastest_spin = 14.0
const widest_veer = 85.0
const bounciness = 0.3
const slowest_bounce = 170.0

// How quickly the air brings a piece to its own speed. It pushes on the piece's face, and has to
// shift its weight.
fn drag(body: Body) -> F64 {
  air_thickness * body.radius * body.radius / F64(body.milligrams)
}

// No piece is quite round, so the way that it was lying sets it spinning and glancing aside.
pub fn take_off(edit body: Body) {
  glance = heading(body.angle * 7.0) * (body.angle * 23.0).sin() * body.velocity.length()
  body.velocity += xy(glance.x * 0.02, glance.y * 0.2)
  body.spin = fastest_spin * ((body.angle * 31.0).sin() + (body.angle * 53.0).sin()) / 2.0
  body.place = :air
}

// Moves a piece that's in the air on by one tick.
pub fn fly(edit body: Body, air: Air) {
  airflow = air.velocity_at(body.position) - body.velocity
  body.velocity += (airflow * drag(body) - xy(0.0, gravity)) * tick_seconds
  step = body.velocity * tick_seconds
  body.position += step
  body.position.x = body.position.x.clamp(body.radius, floor_width - body.radius)
  body.angle += body.spin * tick_seconds

  // A spinning piece veers across the wind as it goes, which is what spreads the fall into a fan.
  veer = body.spin / fastest_spin * (0.05 * step.x - 0.1 * step.y)
  body.depth = (body.depth + veer).clamp(-widest_veer, widest_veer)
  if body.position.y <= 0.0 { meet_ground(edit body) }
}

fn meet_ground(edit body: Body) {
  body.position.y = 0.0
  if body.velocity.y < -slowest_bounce {
    skid = (body.velocity.x - body.spin * body.radius) / 3.0
    body.velocity = xy(skid, -body.velocity.y) * bounciness
  } else {
    body.velocity = xy(0.0, 0.0)
    body.spin = 0.0
    body.place = :ground
  }
}
