// Helpers for tests that play with a whole world.
import random { Rng }
import ./advice { advise, breeze_limit, hindrance }
import ./air { Breeze }
import ./body { Place, tick_seconds }
import ./harvest { Lot }
import ./moves { Chore, Move, plan }
import ./stock { Kind }
import ./tray { home }
import ./vector { xy }
import ./world { Grip, World }

// A world whose tray has just these pieces, well mixed.
pub fn tray_of(seed: Int, amounts: [(Kind, Size)], waiting: [Lot] = []) -> World {
  var rng = random.new(seed)
  var kinds = amounts.flat_map(((kind, count)) => List.filled(count, kind))
  rng.shuffle(edit kinds)
  World.dealing(kinds, waiting, edit rng)
}

pub fn hold(edit world: World, grip: Grip, seconds: F64, breeze: Breeze = 5) {
  end = world.seconds + seconds
  while world.seconds < end { world.tick(grip, breeze) }
}

// Plays a move, and waits for everything to come down.
pub fn play(edit world: World, move: Move, breeze: Breeze = 5) {
  var seconds = 0.0
  while move.grip_at(seconds) is some(grip) {
    world.tick(grip, breeze)
    seconds += tick_seconds
  }

  let_fall(edit world, breeze: breeze)
}

// Walks the tray along the floor, gently enough to spill nothing.
pub fn carry(edit world: World, x: F64) {
  from = world.tray.position.x
  for step in 1..=100 {
    hold(edit world, :tray(xy(from + (x - from) * F64(step) / 100.0, home.y)), 0.06)
  }
}

pub fn let_fall(edit world: World, breeze: Breeze = 5) {
  while world.bodies.any(body => body.place is :air | :scoop) { world.tick(:nothing, breeze) }
}

pub fn positions_of(world: World, kind: Kind, place: Place) -> List<Int> {
  all = List.filled_by(world.bodies.size, i => i)
  all.filter(i => world.stock.kinds[i] == kind and world.bodies[i].place == place)
}

// Yanks something to a place that may be far off the screen.
pub fn wild_grip(edit rng: Rng) -> Grip {
  point = xy(2400.0 * rng.float() - 600.0, 900.0 * rng.float() - 250.0)
  match rng.below(6) {
    0 => :mitt(home + xy(300.0 * rng.float() - 150.0, 60.0))
    1 => :scoop(point)
    2 => :stone(rng.between(-5, 700))
    else => :tray(point)
  }
}

// Does a chore as its button would, and waits until all is at rest.
pub fn do_chore(edit world: World, chore: Chore, breeze: Breeze = 5) {
  match chore {
    :fill => world.begin_filling()
    :bag => world.begin_bagging()
    else =>
      play(edit world, plan(chore, world) else panic("it has nothing to work on"), breeze: breeze)
  }

  while world.is_pouring() { world.tick(:nothing, breeze) }
  deadline = world.seconds + 6.0
  while not world.is_at_rest() {
    hold(edit world, :nothing, 0.1, breeze: breeze)
    expect world.seconds < deadline
  }
}

// Takes one piece of advice, and moves the breeze no further than the coach asks.
pub fn follow_advice(edit world: World, edit breeze: Breeze) {
  :next(chore) = advise(world) else panic("there's no advice to follow")
  if chore == :toss {
    breeze = min(breeze, breeze_limit(world) else 10)
    while hindrance(world, breeze) is :still_air | :faint_breeze { breeze += 1 }
  }

  do_chore(edit world, chore, breeze: breeze)
}
