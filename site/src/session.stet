// The world that's on the page, and what's being done to it.
import ./rules/air { Breeze }
import ./rules/body { tick_seconds }
import ./rules/moves { Chore, Move, plan }
import ./rules/world { Grip, World }

data Playing { chore: Chore, move: Move, since: F64 }

pub var world = World(Random.below(1_000_000))
pub var breeze: Breeze = 5

var playing: Playing? = none
var next_chore: Chore? = none

// The world moves in whole ticks, so that it's the same at any frame rate. This is the time left
// over.
var spare_seconds = 0.0

pub live in_tray = @world.count(:tray)
pub live chore = @playing?.chore

pub fn set_breeze(strength: Breeze) { @breeze = strength }

// A move that's cut short throws grain everywhere, so a chore waits for the one before it.
pub fn ask_for(wanted: Chore) { @next_chore = wanted }

pub fn advance(seconds: F64) {
  @spare_seconds += seconds
  while @spare_seconds >= tick_seconds {
    @spare_seconds -= tick_seconds
    if @playing is none { start_next_chore() }
    grip = next_grip()
    @world.tick(grip, @breeze)
  }
}

fn start_next_chore() {
  wanted = @next_chore else return
  @next_chore = none
  move = plan(wanted, @world) else return
  @playing = Playing { chore: wanted, move, since: @world.seconds }
}

fn next_grip() -> Grip {
  current = @playing else return :nothing
  if current.move.grip_at(@world.seconds - current.since) is some(grip) { return grip }
  @playing = none
  :nothing
}
