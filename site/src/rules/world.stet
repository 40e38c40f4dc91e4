// The whole threshing floor, and how it moves on from one tick to the next.
import bytes { Bytes }
import random { Rng }
import ./air { Air, Breeze, wind_speed }
import ./body { Body, Place, same_build, tick_seconds }
import ./flight { fly }
import ./harvest { Lot }
import ./heap { Heap }
import ./mitt {
  Mitt, has_lost_coat, husk_of, is_fresh_husk, is_kernel_of, is_worn_through, peg, split,
}
import ./picking { flicked, is_uncovered }
import ./pour { Pour, Vessel }
import ./scoop { Scoop, lies_in_strip }
import ./stock { Kind, Stock, is_freed }
import ./tally { Tally, count_in }
import ./tray { Tray }
import ./vector { Vector }

part fairness, pouring, rubbing

// What the hands are holding, and where they want it. The pointer and the buttons both work through
// this.
pub type Grip = nothing | tray(Vector) | mitt(Vector) | stone(Int) | scoop(Vector)

// A new heap comes to rest well within this, and the ticks after that cost next to nothing.
const settling_ticks = 1200

// A piece has the same position in `stock.kinds` and in `bodies`.
pub type World {
  pub readonly stock: Stock,
  pub readonly bodies: List<Body>,
  pub readonly tray: Tray = Tray {},
  pub readonly heap: Heap = Heap(),
  pub readonly mitt: Mitt = Mitt {},
  pub readonly scoop: Scoop = Scoop {},
  // The stone that the fingers are after.
  pub readonly fingers: Int? = none,
  pub readonly pour: Pour? = none,
  pub readonly air: Air = Air {},
  pub readonly seconds: F64 = 0.0,
  // How far the wind has traveled.
  pub readonly blown: F64 = 0.0,
}
  claim @bodies.size == @stock.kinds.size
  // Nothing can drop into a tray that's being bagged, and no piece is ever left in the stream.
  claim every body in @bodies {
    if @pour?.vessel == :sack { body.place is not :air | :scoop } else { body.place != :stream }
  }

pub World is Bytes

pub fn World.new(seed: Int) -> World {
  var rng = random.new(seed)
  kinds = harvest.mixed_kinds(:good_wheat, edit rng)
  World.dealing(kinds, [:sweepings, :thin_grain], edit rng)
}

// A bare floor, a tray in which these pieces have come to rest, and these lots in their baskets.
pub fn World.dealing(take kinds: List<Kind>, waiting: [Lot], edit rng: Rng) -> World {
  var bodies = harvest.deal_into_tray(kinds, edit rng), heap = Heap()
  for _ in 0..settling_ticks { heap.tick(edit bodies, Tray {}) }

  for lot in waiting {
    more = harvest.mixed_kinds(lot, edit rng)
    bodies.append(harvest.deal_into_basket(lot, more, edit rng))
    kinds.append(more)
  }

  World { stock: Stock(kinds), bodies, heap }
}

pub fn World.count(self, place: Place) -> Tally {
  claim every kind: Kind {
    result.count(kind) == range_list(0, @bodies.size)
      .count(i => @bodies[i].place == place and @stock.kinds[i] == kind)
  }

  claim result.total() == @bodies.count(body => body.place == place)

  count_in(place, @stock.kinds, @bodies)
}

// Whether nothing is on its way anywhere, so that the tray can be judged.
pub fn World.has_come_down(self) -> Bool {
  claim result
    == (@pour is none and every body in @bodies { body.place is not :air | :scoop | :stream })

  not @is_pouring() and not @bodies.any(body => body.place is :air | :scoop)
}

pub fn World.is_at_rest(self) -> Bool { @heap.is_at_rest() and @has_come_down() }

// The claims come in six groups, each under the rule of README.md that it upholds.
pub fn World.tick(edit self, grip: Grip, breeze: Breeze) {
  proved require @allows(grip)

  // 1. Rubbing yields one kernel and one husk, and nothing else creates or destroys a piece.

  claim if grip is not :mitt(_) { identical(@stock, old @stock) }
  claim @stock.dealt == old @stock.dealt

  // The kernels that are freed are just those whose coats the mitt presses and wears through, while
  // it's on the heap. Each loses its coat's weight and thickness, and the only new pieces are a
  // husk for each.
  claim every i, was in old @bodies {
    is_rubbing = grip is :mitt(_) and @mitt.is_on_heap(old @bodies)
    is_freed(old @stock, @stock, i)
      == (is_rubbing and (old @stock).kinds[i] == :coated and @mitt.wears_through(was))
  }

  claim every i, was in old @bodies {
    if is_freed(old @stock, @stock, i) { has_lost_coat(@bodies[i], was) }
  }

  claim @bodies.size - old @bodies.size
    == range_list(0, old @bodies.size).count(i => is_freed(old @stock, @stock, i))
  claim every i in old @bodies.size..@bodies.size {
    @stock.kinds[i] == :husk and is_fresh_husk(@bodies[i])
  }

  claim weight_of(@bodies) == weight_of(old @bodies)

  // A piece keeps its kind, weight and size, unless it's a coated kernel that's been freed.
  claim every i, was in old @bodies {
    is_freed(old @stock, @stock, i)
      or (@stock.kinds[i] == (old @stock).kinds[i] and same_build(@bodies[i], was))
  }

  // 2. Where a piece lands follows from its own weight, size and motion.

  claim never uses Random

  // Nothing but the air and the tray's mouth acts on a piece in flight.
  claim every i, was in old @bodies {
    if was.place == :air { identical(@bodies[i], after_catch(flown(was, @air), @tray)) }
  }

  // A piece lies just as it landed, until the scoop is down on its strip of the ground.
  claim every i, was in old @bodies {
    if was.place == :ground {
      if grip is :scoop(spot) and lies_in_strip(was, spot) {
        @bodies[i].place == :scoop
      } else {
        identical(@bodies[i], was)
      }
    }
  }

  // 3. A lifted scoop gains no piece, and drops none.

  claim every i, was in old @bodies {
    if grip is :scoop(spot) and spot.y >= 100.0 {
      (@bodies[i].place == :scoop) == (was.place == :scoop)
    }
  }

  // Nothing falls out of a scoop that's held, at any height.
  claim every i, was in old @bodies {
    if grip is :scoop(_) and was.place == :scoop { @bodies[i].place == :scoop }
  }

  // 4. The purity shown is an exact count of the tray.

  // The tray's count doesn't lag behind a piece that comes in or goes out.
  claim every body in @bodies {
    if body.place == :air { not @tray.catches(body) }
  }

  claim every body in @bodies {
    if body.place == :tray { not @tray.has_lost(body) }
  }

  // Nothing stops counting while it lies in the tray, unless it fits the weave or has been picked.
  claim every i, was in old @bodies {
    if was.place == :tray and @bodies[i].place != :tray {
      @tray.lets_out(@bodies[i]) or (grip == :stone(i) and @stock.kinds[i] == :stone)
    }
  }

  // The tray can't move off and leave its heap hanging.
  claim if @heap.is_at_rest() { identical(@tray.position, old @tray.position) }

  // 5. The sack gains exactly what the tray held.

  // While the tray is bagged, its pieces can go nowhere but toward the sack, and no other can join
  // them. That doesn't end until they're all in.
  claim every i, was in old @bodies {
    if old @is_bagging() { is_bound_for_sack(@bodies[i]) == is_bound_for_sack(was) }
  }

  claim every body in @bodies {
    if old @is_bagging() and not @is_bagging() and is_bound_for_sack(body) { body.place == :sack }
  }

  // What's in the sack is there for good, and a basket is only touched by its own pour.
  claim every i, was in old @bodies {
    is_stored = was.place is :sack | :first_basket | :second_basket
    if was.place == :sack or (is_stored and (old @pour)?.vessel.place != was.place) {
      identical(@bodies[i], was) and @stock.kinds[i] == (old @stock).kinds[i]
    }
  }

  // A tick can end a pour, but never begins one.
  claim @pour is none or @pour?.vessel == (old @pour)?.vessel

  // 6. Every piece is in exactly one place. The rules above rely on these ways in and out too.

  // A piece that changes place has been caught by the tray, has come down to the ground, or has
  // been scooped off it, unless it has taken to the air.
  claim every i, was in old @bodies {
    @bodies[i].place == was.place or match @bodies[i].place {
      :tray => @tray.catches(@bodies[i])
      :ground => @bodies[i].position.y == 0.0
      :scoop => was.place == :ground
      :air => was.place == :tray
        or (was.place == :scoop and grip is not :scoop(_))
        or (old @pour)?.vessel.place == was.place
      :stream => was.place == :tray and old @is_bagging()
      :sack => was.place == :stream
      :first_basket | :second_basket => false
    }
  }

  claim every i in old @bodies.size..@bodies.size { @bodies[i].place is :tray | :air }

  @move_surroundings(grip, breeze)
  if @pour is some(pour) and pour.vessel == :sack {
    @go_on_bagging(pour)
    return
  }

  if grip is :mitt(_) and @mitt.is_on_heap(@bodies) { @rub() }
  if grip is :stone(index) { @pick_out(index) }
  if grip is :scoop(spot) {
    @scoop.sweep(spot, edit @bodies)
  } else {
    @scoop.finish(@tray, edit @bodies)
  }

  move_pieces(edit @bodies, edit @heap, @tray, @air, @pour)
  if @pour is some(pour) { @pour = pour.after_tick(@bodies) }
}

// The heap rides with the tray and isn't jostled, and nothing else is on the move.
fn World.go_on_bagging(edit self, pour: Pour) {
  proved require pour.vessel == :sack and @is_bagging()

  pour.empty_tray(edit @tray, edit @bodies)
  @heap = Heap()
  @pour = pour.after_tick(@bodies)
}

fn move_pieces(edit bodies: [Body], edit heap: Heap, tray: Tray, air: Air, pour: Pour?) {
  proved require pour?.vessel != :sack
  claim every i, was in old bodies { same_build(bodies[i], was) }
  claim weight_of(bodies) == weight_of(old bodies)
  claim every i, was in old bodies {
    now = bodies[i]
    if was.place == :air {
      identical(now, after_catch(flown(was, air), tray))
        and (now.place == :air
          or (now.place == :tray and tray.catches(now))
          or (now.place == :ground and now.position.y == 0.0))
    } else if was.place == :tray {
      now.place == :tray or (now.place == :air and tray.lets_out(now))
    } else if was.place is :first_basket | :second_basket and pour?.vessel.place == was.place {
      identical(now, was) or now.place == :air or (now.place == :tray and tray.catches(now))
    } else {
      identical(now, was)
    }
  }

  claim every body in bodies {
    if body.place == :air { not tray.catches(body) }
  }

  claim every body in bodies {
    if body.place == :tray { not tray.has_lost(body) }
  }

  claim if heap.is_at_rest() { not tray.is_moving() }

  // In this order, a piece that leaves the tray or comes into it still takes just one step.
  fly_all(edit bodies, air)
  heap.tick(edit bodies, tray)
  if pour is some(filling) { filling.empty_basket(tray, edit bodies) }
  catch_all(edit bodies, tray)
}

// Nothing can be held during a pour.
pub spec fn World.allows(self, grip: Grip) -> Bool { grip == :nothing or not @is_pouring() }

spec fn is_bound_for_sack(body: Body) -> Bool { body.place is :tray | :stream | :sack }

spec fn weight_of(bodies: [Body]) -> Int { bodies.sum(body => body.milligrams) }

fn World.move_surroundings(edit self, grip: Grip, breeze: Breeze) {
  claim identical(@stock, old @stock) and identical(@bodies, old @bodies)
  claim identical(@heap, old @heap)
    and identical(@scoop, old @scoop)
    and identical(@pour, old @pour)

  @seconds += tick_seconds
  @blown += @air.wind * tick_seconds
  if not @is_bagging() {
    @tray.move_toward(if grip is :tray(goal) { goal } else { @tray.resting_goal() })
  }

  @air = Air {
    wind: wind_speed(breeze, @seconds),
    draft: max(@air.draft * 0.985, @tray.velocity.y * 0.7),
    tray_x: @tray.position.x,
  }

  @mitt.move_toward(if grip is :mitt(goal) { goal } else { peg })
  @fingers = if grip is :stone(index) { index } else { none }
}

fn fly_all(edit bodies: [Body], air: Air) {
  // Two pieces that are alike fly alike, whatever their kinds, and wherever the others are.
  claim every i in 0..bodies.size {
    every j in 0..bodies.size {
      if identical((old bodies)[i], (old bodies)[j]) { identical(bodies[i], bodies[j]) }
    }
  }

  claim every i, was in old bodies {
    identical(bodies[i], if was.place == :air { flown(was, air) } else { was })
  }

  for index in 0..bodies.size {
    if bodies[index].place == :air { bodies[index] = flown(bodies[index], air) }
  }
}

fn flown(take body: Body, air: Air) -> Body {
  claim same_build(result, old body)

  fly(edit body, air)
  body
}

fn catch_all(edit bodies: [Body], tray: Tray) {
  claim every i, was in old bodies { identical(bodies[i], after_catch(was, tray)) }

  for edit body in bodies {
    if body.place == :air and tray.catches(body) { body.place = :tray }
  }
}

spec fn after_catch(body: Body, tray: Tray) -> Body {
  if body.place == :air and tray.catches(body) { Body { ..body, place: :tray } } else { body }
}

// The stones that have worked their way to the top of the heap.
pub fn World.loose_stones(self) -> List<Int> {
  claim result == range_list(0, @bodies.size).filter(index => @is_loose_stone(index))

  var found = List<Int>()
  for index, kind in @stock.kinds {
    if kind == :stone and is_uncovered(@bodies[index], @bodies) { found.push(index) }
  }

  found
}

spec fn World.is_loose_stone(self, index: Int) -> Bool {
  @stock.kinds[index] == :stone and is_uncovered(@bodies[index], @bodies)
}

fn World.pick_out(edit self, index: Int) {
  proved require not @is_pouring()
  claim identical(self, World { ..old self, bodies: @bodies })
  claim every i, was in old @bodies {
    is_picked = i == index and (old self).is_loose_stone(i)
    identical(@bodies[i], if is_picked { flicked(was, @tray) } else { was })
  }

  if @loose_stones().has(index) { @bodies[index] = flicked(@bodies[index], @tray) }
}
