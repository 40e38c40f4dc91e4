// What an old hand would say to do next.
import ./air { Breeze }
import ./harvest { is_thin }
import ./moves { Chore }
import ./tally { Tally }
import ./world { World, most_before_filling }

pub type Advice = watch | next(Chore) | done

// With more husks than this, it's hard to see anything else.
const many_husks = 50

// No lot has more kernels than this. A deeper heap spills as it's tossed, so once it's clean, it's
// bagged before anything else is scooped onto it.
const many_kernels = 400

pub fn advise(world: World) -> Advice {
  if not world.is_at_rest() { return :watch }
  judge(
    world.count(:tray),
    world.count(:ground),
    not world.loose_stones().is_empty(),
    world.next_basket() is not none,
  )
}

fn judge(tray: Tally, ground: Tally, has_loose_stone: Bool, has_basket: Bool) -> Advice {
  spec is_clean = tray.kernels > 0 and tray.kernels == tray.total()
  claim (result == :next(:bag)) == (is_clean and (ground.grain() == 0 or tray.kernels > 400))
  claim (result == :done) == (tray.total() == 0 and ground.grain() == 0 and not has_basket)
  claim if result == :next(:fill) { has_basket and tray.total() <= 100 }

  if tray.is_clean() {
    return :next(if ground.grain() == 0 or tray.kernels > many_kernels { :bag } else { :scoop })
  }

  if tray.grain() == 0 {
    if ground.grain() > 0 { return :next(:scoop) }
    if has_basket and tray.total() <= most_before_filling { return :next(:fill) }
    if tray.total() == 0 { return :done }
  }

  if tray.husks > many_husks { return :next(:toss) }
  if tray.grit > 0 { return :next(:jiggle) }
  if tray.stones > 0 {
    return :next(if has_loose_stone { :pick } else { :jiggle })
  }

  if tray.coated > 0 { :next(:rub) } else { :next(:toss) }
}

// What would keep tossing from clearing the husks.
pub type Hindrance = still_air | faint_breeze | shelter

// Beyond this point, there's too little wind to carry a husk over the rim.
const sheltered_from = 900.0

// A small heap lies further from the rim, so its husks have further to go. These are measured, and
// hold anywhere short of the shelter.
table breeze_needed(pieces: Int) -> Breeze {
  0..=49    => 8
  50..=99   => 6
  100..=199 => 5
  200..=349 => 4
  else      => 3
}

pub fn hindrance(world: World, breeze: Breeze) -> Hindrance? {
  if breeze == 0 { return :still_air }
  if world.tray.position.x > sheltered_from { return :shelter }
  if breeze < breeze_needed(world.count(:tray).total()) { :faint_breeze } else { none }
}

// The strongest breeze to toss in, if the tray has thin grain. A handful lies further from the rim,
// and so both needs more and can stand it.
pub fn breeze_limit(world: World) -> Breeze? {
  for index, body in world.bodies {
    if body.place == :tray and is_thin(world.stock.kinds[index], body) {
      return max(breeze_needed(world.count(:tray).total()), 4)
    }
  }

  none
}
