import random

test "the grid finds just the pairs that trying every pair finds" (seed: u8) {
  var rng = random.new(seed)

  // The pieces straddle a corner of the grid, so some of them are outside it.
  bodies = List.filled_by(80, _ => Body {
    milligrams: 1,
    radius: if rng.chance(0.1) { 10.0 } else { F64(1 + rng.below(3)) },
    place: if rng.chance(0.8) { :tray } else { :air },
    position: xy(-300.0 + 80.0 * rng.float(), -40.0 + 60.0 * rng.float()),
  })

  var expected = List<(Int, Int)>()
  for i, a in bodies {
    for j, b in bodies {
      is_near = (a.position - b.position).length() <= a.radius + b.radius + margin
      if i < j and is_near and a.place == :tray and b.place == :tray { expected.push((i, j)) }
    }
  }

  found = find_contacts(bodies, xy(0.0, 0.0))
  expect found.map(it => (min(it.larger, it.smaller), max(it.larger, it.smaller))).sorted()
    == expected
}

test "two pieces at the very same point still have a direction to part in" {
  twin = Body { milligrams: 1, radius: 2.0 }
  [contact] = find_contacts([twin, twin], xy(0.0, 0.0)) else panic("they touch once")
  expect contact.normal.length() == 1.0 and contact.overlap == 4.0
}
