// Fill and Bag as a whole: when each may begin, and what it has done once it's over. Beginning one
// moves no piece, which is left to the ticks that follow.
part of world

pub type Refusal = no_basket | no_room | nothing_to_bag | too_dirty

pub const most_before_filling = 100

// In thousandths.
const least_purity = 950

pub fn World.is_pouring(self) -> Bool { @pour is not none }

pub fn World.is_bagging(self) -> Bool { @pour?.vessel == :sack }

pub fn World.next_basket(self) -> Vessel? {
  if @count(:first_basket).total() > 0 { return :first_basket }
  if @count(:second_basket).total() > 0 { :second_basket } else { none }
}

// The last lot that began to go into the tray.
pub fn World.latest_lot(self) -> Lot {
  match (@pour?.vessel, @next_basket()) {
    (some(:first_basket), _) => :sweepings
    (some(:second_basket), _) | (_, none) => :thin_grain
    (_, some(:first_basket)) => :good_wheat
    else => :sweepings
  }
}

pub fn World.begin_filling(edit self) {
  proved require @has_come_down()
  claim identical(self, World { ..old self, pour: @pour })
  claim succeeds == @is_pouring() and not @is_bagging()
  claim succeeds
    == ((any body in @bodies { body.place is :first_basket | :second_basket })
      and @count(:tray).total() <= 100)

  basket = @next_basket() else fail Refusal.no_basket
  if @count(:tray).total() > most_before_filling { fail Refusal.no_room }
  @pour = Pour { vessel: basket }
}

pub fn World.begin_bagging(edit self) {
  proved require @has_come_down()
  spec tray = old @count(:tray)
  claim identical(self, World { ..old self, pour: @pour })
  claim if succeeds { @is_bagging() } else { not @is_pouring() }
  claim succeeds == (tray.total() > 0 and 100 * tray.kernels >= 95 * tray.total())

  purity = @count(:tray).purity() else fail Refusal.nothing_to_bag
  if purity < least_purity { fail Refusal.too_dirty }
  @pour = Pour { vessel: :sack }
}

// A pour can't be left half done, so one that a reload cuts into is played out at once.
pub fn World.finish_pour(edit self, breeze: Breeze) {
  claim not @is_pouring() and identical(@stock, old @stock)
  claim if not old @is_pouring() { identical(self, old self) }
  claim every i, was in old @bodies {
    if was.place is :ground | :sack { identical(@bodies[i], was) }
  }

  claim every i, was in old @bodies {
    if old @is_bagging() { (@bodies[i].place == :sack) == is_bound_for_sack(was) }
  }

  while @is_pouring() {
    invariant if old @is_bagging() { @is_bagging() or not @is_pouring() }
    invariant every i, was in old @bodies {
      if old @is_bagging() {
        (if @is_bagging() { is_bound_for_sack(@bodies[i]) } else { @bodies[i].place == :sack })
          == is_bound_for_sack(was)
      }
    }

    @tick(:nothing, breeze)
  }
}

// Plays out the bagging of a tray. The page never calls this, but it ticks in just this way, and
// the breeze may be anything at each tick.
pub fn bags_exactly(take world: World, breezes: [Breeze]) -> ProofOnly<Bool> {
  proved require world.has_come_down()
  claim result

  before = copy world
  world.begin_bagging() catch _ { return proof_only(identical(world, before)) }
  for breeze in breezes {
    invariant world.is_bagging() and identical(world.stock, before.stock)
    invariant every i, was in before.bodies {
      is_bound_for_sack(world.bodies[i]) == is_bound_for_sack(was)
    }

    world.tick(:nothing, breeze)
    if not world.is_pouring() { return proof_only(has_bagged(before, world)) }
  }

  proof_only(true)
}

spec fn has_bagged(before: World, after: World) -> Bool {
  identical(after.stock, before.stock) and every i, was in before.bodies {
    (after.bodies[i].place == :sack) == (was.place is :tray | :sack)
      and after.bodies[i].place != :tray
  }
}
