// What an old hand would say to do next.
import ./air { Breeze }
import ./moves { Chore }
import ./tally { Tally }
import ./world { World }

// `kept` and `spilled` count the grain that's in the tray and on the ground.
pub type Advice = watch | next(Chore) | clean(kept: Int, spilled: Int)

// With more husks than this, it's hard to see anything else.
const many_husks = 50

pub fn advise(world: World) -> Advice {
  if not (world.heap.is_at_rest() and world.has_come_down()) { return :watch }
  judge(world.count(:tray), world.count(:ground), not world.loose_stones().is_empty())
}

fn judge(tray: Tally, ground: Tally, has_loose_stone: Bool) -> Advice {
  claim (result is :clean(_, _)) == (tray.kernels > 0 and tray.kernels == tray.total())

  if tray.is_clean() { return :clean(tray.kernels, ground.grain()) }
  if tray.grain() == 0 { return :next(:scoop) }
  if tray.husks > many_husks { return :next(:toss) }
  if tray.grit > 0 { return :next(:jiggle) }
  if tray.stones > 0 {
    return :next(if has_loose_stone { :pick } else { :jiggle })
  }

  if tray.coated > 0 { :next(:rub) } else { :next(:toss) }
}

// What would keep tossing from clearing the husks.
pub type Hindrance = still_air | faint_breeze | shelter

// Beyond this point, there's too little wind to carry a husk over the rim.
const sheltered_from = 900.0

// A small heap lies further from the rim, so its husks have further to go. These are measured, and
// hold anywhere short of the shelter.
table breeze_needed(pieces: Int) -> Breeze {
  0..=49    => 8
  50..=99   => 6
  100..=199 => 5
  200..=349 => 4
  else      => 3
}

pub fn hindrance(world: World, breeze: Breeze) -> Hindrance? {
  if breeze == 0 { return :still_air }
  if world.tray.position.x > sheltered_from { return :shelter }
  if breeze < breeze_needed(world.count(:tray).total()) { :faint_breeze } else { none }
}
