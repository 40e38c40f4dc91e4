// What can't steer a piece. Each rule here ticks two worlds that differ, and is proved for every
// such pair. The page never calls them.
part of world

// A piece in the air flies the same whatever its kind, wherever it comes in the list, and whatever
// other pieces there are. The surroundings stay alike too, so that holds for the whole of its
// flight.
pub fn flies_alike(
  take first: World,
  i: Int,
  take second: World,
  j: Int,
  grip: Grip,
  breeze: Breeze,
) -> ProofOnly<Bool> {
  proved require 0 <= i < first.bodies.size and 0 <= j < second.bodies.size
  proved require first.bodies[i].place == :air
  proved require identical(first.bodies[i], second.bodies[j]) and same_surroundings(first, second)
  proved require first.allows(grip) and second.allows(grip)
  claim result

  first.tick(grip, breeze)
  second.tick(grip, breeze)
  proof_only(identical(first.bodies[i], second.bodies[j]) and same_surroundings(first, second))
}

spec fn same_surroundings(a: World, b: World) -> Bool {
  identical(a.seconds, b.seconds) and identical(a.air, b.air) and identical(a.tray, b.tray)
}

// In the tray, the scoop and the air alike, calling the pieces by other names changes nothing about
// how they move. Only the hands go by kind, since the mitt frees coated kernels and the fingers
// take stones.
pub fn ignores_kinds(
  take first: World,
  take second: World,
  grip: Grip,
  breeze: Breeze,
) -> ProofOnly<Bool> {
  proved require same_but_for_kinds(first, second) and first.allows(grip)
  proved require if grip is :mitt(_) { agree_on(:coated, first, second) }
  proved require if grip is :stone(_) { agree_on(:stone, first, second) }
  claim result

  // The prover has to be shown that the two are still alike halfway through the tick.
  var one = copy first, other = copy second
  one.move_surroundings(grip, breeze)
  other.move_surroundings(grip, breeze)
  prove same_but_for_kinds(one, other)
  if one.pour is some(pour) and pour.vessel == :sack {
    one.go_on_bagging(pour)
    other.go_on_bagging(pour)
    prove same_but_for_kinds(one, other)
    first.tick(grip, breeze)
    second.tick(grip, breeze)
    prove identical(first, one)
    prove identical(second, other)
    return proof_only(same_but_for_kinds(first, second))
  }

  if grip is :mitt(_) and one.mitt.is_on_heap(one.bodies) {
    spec size = one.bodies.size
    spec before = one
    spec freed = one.coming_apart(size)
    proof same_come_apart(one, other, size)
    one.rub()
    other.rub()
    prove every i in 0..size { identical(one.bodies[i], other.bodies[i]) }
    prove every i in size..one.bodies.size {
      husk = before.husk_from(freed[i - size])
      identical(one.bodies[i], husk) and identical(other.bodies[i], husk)
    }

    prove same_but_for_kinds(one, other)
  } else if grip is :stone(index) {
    one.pick_out(index)
    other.pick_out(index)
    prove same_but_for_kinds(one, other)
  }

  first.tick(grip, breeze)
  second.tick(grip, breeze)
  proof_only(same_but_for_kinds(first, second))
}

proof fn same_come_apart(a: World, b: World, count: Int) {
  require same_but_for_kinds(a, b) and agree_on(:coated, a, b) and 0 <= count <= a.bodies.size
  claim a.coming_apart(count) == b.coming_apart(count)

  if count > 0 {
    same_come_apart(a, b, count - 1)
    prove a.comes_apart(count - 1) == b.comes_apart(count - 1)
  }
}

spec fn same_but_for_kinds(a: World, b: World) -> Bool {
  same_surroundings(a, b)
    and identical(a.bodies, b.bodies)
    and identical(a.heap, b.heap)
    and identical(a.mitt, b.mitt)
    and identical(a.scoop, b.scoop)
    and identical(a.pour, b.pour)
}

spec fn agree_on(kind: Kind, a: World, b: World) -> Bool {
  a.bodies.size == b.bodies.size
    and every i in 0..a.bodies.size { (a.stock.kinds[i] == kind) == (b.stock.kinds[i] == kind) }
}
