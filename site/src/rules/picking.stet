// Flicking a stone out of the tray with the fingers.
import ./body { Body }
import ./flight { take_off }
import ./tray { Tray, rim }
import ./vector { xy }

const flick_speed = 620.0

// About how long a flicked stone takes to come back down to the rim.
const flick_seconds = 1.35

// Fingers can brush a few pieces aside, but can't dig.
pub fn is_uncovered(stone: Body, bodies: [Body]) -> Bool {
  if stone.place != :tray { return false }
  on_top = bodies.count(other => {
    offset = other.position - stone.position
    other.place == :tray and offset.y > 0.0 and offset.x.abs() < stone.radius
  })

  on_top <= 4
}

// It goes upwind, clear of the fan, unless the tray is too near that end of the floor.
pub fn flicked(take stone: Body, tray: Tray) -> Body {
  clearance = rim.x + 15.0
  side = if tray.position.x > clearance + 60.0 { -1.0 } else { 1.0 }
  take_off(edit stone)
  stone.velocity =
    xy((tray.position.x + side * clearance - stone.position.x) / flick_seconds, flick_speed)
  stone
}
