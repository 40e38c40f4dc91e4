import random
import ./air { Breeze }
import ./fan
import ./playing { carry, hold, play, tray_of, wild_grip }
import ./tray { home, weave_height }
import ./vector { xy }

// Plays out a pour, which has to be over in four seconds, and to let nothing reach the ground.
fn finish_pour(edit world: World, breeze: Breeze = 5) {
  (start, ground) = (world.seconds, world.count(:ground))
  while world.is_pouring() {
    world.tick(:nothing, breeze)
    expect world.seconds < start + 4.0
  }

  expect world.has_come_down() and world.count(:ground) == ground
}

test "Fill has no room in a tray of 101 pieces, and pours onto one of 100" {
  var crowded = tray_of(1, [(:kernel, 101)], waiting: [:sweepings, :thin_grain])
  before = copy crowded
  expect crowded.begin_filling() fails Refusal.no_room
  expect crowded == before

  var world = tray_of(1, [(:kernel, 100)], waiting: [:sweepings, :thin_grain])
  expect world.latest_lot() == :good_wheat
  world.begin_filling()
  expect world.latest_lot() == :sweepings
  finish_pour(edit world)
  tray = world.count(:tray)
  expect (tray.kernels, tray.total(), tray.purity()) == (280, 660, some(424))
  expect world.latest_lot() == :sweepings and world.count(:second_basket).total() == 520
}

test "straight after the thin grain, it's the baskets that are empty and not the tray that's full" {
  var world = tray_of(1, [], waiting: [:thin_grain])
  world.begin_filling()
  expect world.latest_lot() == :thin_grain
  finish_pour(edit world)
  expect world.begin_filling() fails Refusal.no_basket
  expect world.latest_lot() == :thin_grain
}

// The tray is let go from as low or as high as it can be held.
test "at any breeze, and wherever the tray is, a basket spills nothing" {
  set_time_limit(240s)
  lot = each(Lot.sweepings, Lot.thin_grain)
  (x, y, breeze, stones) = each(
    (260.0, 45.0, 10, 0),
    (400.0, 380.0, 10, 0),
    (400.0, 120.0, 10, 15),
    (800.0, 45.0, 10, 15),
    (1140.0, 380.0, 0, 15),
  )

  var world = tray_of(stones, [(:stone, stones), (:coated, 5 * stones)], waiting: [lot])
  carry(edit world, x)
  for step in 1..=40 {
    hold(edit world, :tray(xy(x, home.y + (y - home.y) * F64(step) / 40.0)), 0.05, breeze: breeze)
  }

  world.begin_filling()
  finish_pour(edit world, breeze: breeze)
  hold(edit world, :nothing, 1.0, breeze: breeze)
  expect world.count(:tray).total() == 6 * stones + lot.pieces.total()
}

fn thin_grain(seed: Int) -> World {
  var world = tray_of(seed, [], waiting: [:thin_grain])
  world.begin_filling() catch _ { panic("an empty tray has room") }
  finish_pour(edit world)
  world
}

test "four tosses of the thin grain lose next to none in a faint breeze" {
  set_time_limit(120s)
  var world = thin_grain(each(1, 2, 3))
  for _ in 0..4 { play(edit world, :toss(home.x), breeze: 3) }
  expect world.count(:ground).kernels <= 5
}

test "a gale carries thin kernels over the rim, and drops them short of the husks" {
  set_time_limit(120s)
  var world = thin_grain(each(1, 2, 3))
  for _ in 0..4 { play(edit world, :toss(home.x), breeze: 10) }
  [kernels, husks] = fan.bands(world).filter(band => band.kind is :kernel | :husk) else {
    panic("both have been blown out")
  }

  expect kernels.count > 60
  expect home.x + 240.0 < kernels.from and kernels.to < husks.from
}

test "jiggling sifts all the grit out of the thin grain, and no kernel" {
  set_time_limit(120s)
  var world = thin_grain(each(1, 2, 3))
  for _ in 0..6 { play(edit world, :jiggle(home.x)) }
  expect world.count(:ground) == Tally { grit: 20 }
}

test "the miller refuses an empty tray, and one of 94.9%" {
  var empty = tray_of(1, [])
  expect empty.begin_bagging() fails Refusal.nothing_to_bag

  var world = tray_of(1, [(:kernel, 379), (:husk, 20)])
  before = copy world
  expect world.count(:tray).purity() == 949
  expect world.begin_bagging() fails Refusal.too_dirty
  expect world == before
}

// The same floor and sack, once the pieces of another world have been added.
fn joined(world: World, more: World) -> World {
  kinds = world.stock.kinds + more.stock.kinds
  World { ..world, stock: Stock(kinds), bodies: world.bodies + more.bodies }
}

test "a tray of 95.0% is bagged with its impurities, and the sack adds up over trays" {
  var world = tray_of(1, [(:kernel, 380), (:coated, 20)])
  expect world.count(:tray).purity() == 950
  world.begin_bagging()
  finish_pour(edit world)
  expect world.count(:sack) == Tally { kernels: 380, coated: 20 }
  expect world.count(:sack).purity() == 950

  hold(edit world, :nothing, 1.0)
  world = joined(world, tray_of(2, [(:kernel, 300)]))
  world.begin_bagging()
  finish_pour(edit world)
  expect (world.count(:sack).kernels, world.count(:sack).purity()) == (680, some(971))
}

test "in a gale, the sack gets all of any tray, even one that has just been yanked" {
  set_time_limit(240s)
  kernels = each(19, 380, 950)
  yank = each(xy(0.0, 0.0), xy(-900.0, 0.0), xy(900.0, 0.0), xy(0.0, 900.0), xy(0.0, -900.0))
  var world = tray_of(1, [(:kernel, kernels), (:husk, kernels / 19)])
  hold(edit world, :tray(home + yank), 0.05, breeze: 10)
  held = world.count(:tray)
  world.begin_bagging()
  finish_pour(edit world, breeze: 10)
  expect world.count(:sack) == held and held.total() == world.bodies.size
}

test "the heap stays in the tray as it's tipped, and goes over the rim into the sack's mouth" {
  var world = tray_of(1, [(:kernel, each(1, 400, 1000))]), frames_in_stream = 0
  carry(edit world, each(260.0, 1140.0))
  world.begin_bagging()
  while world.is_pouring() {
    last_places = world.bodies.map(body => body.place)
    world.tick(:nothing, 10)
    sack = Vessel.sack.pose(world.pour, world.tray)
    for index, body in world.bodies {
      at = world.tray.locate(body.position)
      if body.place == :tray { expect at.x.abs() < 241.0 and at.y > weave_height(at.x) }
      if body.place == :sack and last_places[index] != :sack {
        expect (body.position - sack.mouth).length() < 36.0 * sack.size
      }
    }

    if world.count(:stream).total() > 0 { frames_in_stream += 1 }
  }

  expect frames_in_stream > 40
}

test "whatever the hands do, the sack and the baskets keep what they have, and catch nothing" {
  set_time_limit(120s)
  seed = each(0..3)
  var world = tray_of(seed, [(:kernel, 95), (:coated, 5)], waiting: [:sweepings, :thin_grain])
  var rng = random.new(seed)
  world.begin_bagging()
  finish_pour(edit world)
  world.begin_filling()
  finish_pour(edit world)
  kept = world.bodies.filter(body => body.place is :sack | :second_basket)
  for _ in 0..30 {
    hold(edit world, wild_grip(edit rng), 0.4 * rng.float(), breeze: 10)
  }

  expect world.bodies.filter(body => body.place is :sack | :first_basket | :second_basket) == kept
  expect world.count(:sack) == Tally { kernels: 95, coated: 5 }
}
