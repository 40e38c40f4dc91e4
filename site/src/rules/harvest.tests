import ./playing { positions_of }
import ./tray { gap_radius }
import ./world { World }

test "a harvest is three lots, with 1,000 kernels in all" {
  world = World(each(1, 2))
  lots = [world.count(:tray), world.count(:first_basket), world.count(:second_basket)]
  expect lots.map(lot => Kind.all.map(kind => lot.count(kind)))
    == [[360, 40, 170, 60, 5], [180, 120, 100, 150, 10], [300, 0, 200, 20, 0]]
  expect lots.sum(lot => lot.grain()) == 1000 and world.bodies.size == 1715
}

test "the thin kernels are the last lot's, weigh about a quarter, and don't fit the weave" {
  world = World(each(0..5))
  for index, body in world.bodies {
    kind = world.stock.kinds[index]
    expect is_thin(kind, body) == (kind == :kernel and body.place == :second_basket)
    if kind.is_grain() { expect body.radius > gap_radius }
  }

  thin = positions_of(world, :kernel, :second_basket).sum(i => world.bodies[i].milligrams)
  good = positions_of(world, :kernel, :tray)[..300].sum(i => world.bodies[i].milligrams)
  expect 22 * good < 100 * thin < 28 * good
}
