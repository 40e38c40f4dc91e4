// What can't steer a piece. Each rule here ticks two worlds that differ, and is proved for every
// such pair. The page never calls them.
part of world

// A piece in the air flies the same whatever its kind, wherever it comes in the list, and whatever
// other pieces there are. The surroundings stay alike too, so that holds for the whole of its
// flight.
pub fn flies_alike(
  take first: World,
  i: Int,
  take second: World,
  j: Int,
  grip: Grip,
  breeze: Breeze,
) -> ProofOnly<Bool> {
  proved require 0 <= i < first.bodies.size and 0 <= j < second.bodies.size
  proved require first.bodies[i].place == :air
  proved require identical(first.bodies[i], second.bodies[j]) and same_surroundings(first, second)
  claim result

  first.tick(grip, breeze)
  second.tick(grip, breeze)
  proof_only(identical(first.bodies[i], second.bodies[j]) and same_surroundings(first, second))
}

spec fn same_surroundings(a: World, b: World) -> Bool {
  identical(a.seconds, b.seconds) and identical(a.air, b.air) and identical(a.tray, b.tray)
}
