// Helpers for tests that play with a whole world.
import ./air { Breeze }
import ./body { Place, tick_seconds }
import ./moves { Move }
import ./stock { Kind }
import ./world { Grip, World }

pub fn hold(edit world: World, grip: Grip, seconds: F64, breeze: Breeze = 5) {
  end = world.seconds + seconds
  while world.seconds < end { world.tick(grip, breeze) }
}

// Plays a move, and waits for everything to come down.
pub fn play(edit world: World, move: Move, breeze: Breeze = 5) {
  var seconds = 0.0
  while move.grip_at(seconds) is some(grip) {
    world.tick(grip, breeze)
    seconds += tick_seconds
  }

  let_fall(edit world, breeze: breeze)
}

pub fn let_fall(edit world: World, breeze: Breeze = 5) {
  while world.bodies.any(body => body.place is :air | :scoop) { world.tick(:nothing, breeze) }
}

pub fn positions_of(world: World, kind: Kind, place: Place) -> List<Int> {
  all = List.filled_by(world.bodies.size, i => i)
  all.filter(i => world.stock.kinds[i] == kind and world.bodies[i].place == place)
}
