import random
import ./moves { plan }
import ./playing { hold, tray_of, wild_grip }

fn snapshot_of(world: World) -> Snapshot { Snapshot { world, breeze: 7, has_begun: true } }

fn reloaded(world: World) -> World {
  (reopen(snapshot_of(world).written()) else panic("what was just written can be read")).world
}

test "at any moment of wild play, the harvest comes back just as it was" {
  set_time_limit(120s)
  seed = each(1, 2)
  var world = World(seed), rng = random.new(seed)
  for _ in 0..12 {
    hold(edit world, wild_grip(edit rng), 0.4 * rng.float(), breeze: 10)
    expect reopen(snapshot_of(world).written()) == snapshot_of(world)
  }
}

test "a heap that was at rest doesn't stir once it's back" {
  var world = reloaded(World(1))
  expect world.is_at_rest()
  hold(edit world, :nothing, 2.0)
  expect world.bodies == World(1).bodies
}

test "a toss that a reload cuts short still brings nearly all its grain back to the tray" {
  set_time_limit(120s)
  var world = World(1)
  cut_at = each(0.3, 0.4, 0.5, 0.6, 0.8, 1.2)
  move = plan(:toss, world) else panic("there's always a tray to toss")
  while world.seconds < cut_at { world.tick(move.grip_at(world.seconds) else :nothing, 5) }
  world = reloaded(world)
  hold(edit world, :nothing, 8.0)
  expect world.is_at_rest() and world.count(:tray).grain() > 390
}

test "a pour that a reload cuts into is finished, and spills nothing" {
  set_time_limit(120s)
  seconds = each(0.0, 0.5, 1.2, 2.0, 3.4)
  var world = tray_of(1, [(:kernel, 200), (:husk, 3)], waiting: [:sweepings, :thin_grain])
  world.begin_bagging()
  hold(edit world, :nothing, seconds)
  world = reloaded(world)
  expect not world.is_pouring() and world.count(:tray).total() == 0
  expect world.count(:sack).kernels == 200 and world.count(:sack).total() == 203

  world.begin_filling()
  hold(edit world, :nothing, seconds)
  world = reloaded(world)
  expect world.has_come_down() and world.latest_lot() == :sweepings
  expect world.count(:tray).total() == 560 and world.count(:sack).total() == 203
}

test "text that the page didn't write can't be read" {
  expect reopen(each("", " ", "hello", "hello there", "0 ", "null", "\{}")) is none
}

test "a harvest that's cut short, or has a letter changed, can't be read" (spot: u16) {
  text = snapshot_of(tray_of(1, [(:kernel, 3), (:coated, 1), (:stone, 1)])).written()

  // The last three characters may be padding, or have bits that stand for nothing.
  at = Int(spot) % (text.size - 3)
  other = if text[at] == '1' { "2" } else { "1" }
  expect reopen(text) is not none and reopen(text[..at]) is none
  expect reopen("{text[..at]}{other}{text[at + 1..]}") is none
}
