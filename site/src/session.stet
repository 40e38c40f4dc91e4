// The world that's on the page, and what's being done to it.
import ./rules/air { Breeze }
import ./rules/body { tick_seconds }
import ./rules/world { World }

pub var world = World(Random.below(1_000_000))
pub var breeze: Breeze = 5

// The world moves in whole ticks, so that it's the same at any frame rate. This is the time left
// over.
var spare_seconds = 0.0

pub fn advance(seconds: F64) {
  @spare_seconds += seconds
  while @spare_seconds >= tick_seconds {
    @spare_seconds -= tick_seconds
    @world.tick(:nothing, @breeze)
  }
}
