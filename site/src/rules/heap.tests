import math { tau }
import random
import ./harvest
import ./stock { Kind }
import ./tally { Tally, count_in }
import ./tray { home }
import ./vector { xy }

// Lets the bodies settle for a second, and then shakes the tray this far each way for three.
fn shake(edit bodies: [Body], reach: F64) {
  var heap = Heap(), tray = Tray {}
  for tick in 0..960 {
    heap.tick(edit bodies, tray)
    seconds = max(F64(tick) * tick_seconds - 1.0, 0.0)
    tray.move_toward(home + xy(reach * (4.5 * tau * seconds).sin(), 0.0))
  }
}

fn mean_height(bodies: [Body], smallest: F64, largest: F64) -> F64 {
  chosen = bodies.filter(body => body.place == :tray and smallest <= body.radius <= largest)
  chosen.sum(body => body.position.y - home.y) / F64(chosen.size)
}

test "a heap that's left alone comes to rest, with nothing lost and its stones still buried" {
  var rng = random.new(each(1, 2))
  kinds = harvest.mixed_kinds(:good_wheat, edit rng)
  var bodies = harvest.deal_into_tray(kinds, edit rng)
  shake(edit bodies, 0.0)
  expect count_in(:tray, kinds, bodies)
    == Tally { kernels: 360, coated: 40, husks: 170, grit: 60, stones: 5 }
  expect bodies.all(body => body.velocity.length() < 15.0)
  expect mean_height(bodies, 6.0, 20.0) < mean_height(bodies, 2.0, 6.0) - 10.0
}

test "jiggling lifts the stones, and sifts grit through the weave" {
  var rng = random.new(each(1, 2))
  kinds = harvest.mixed_kinds(:good_wheat, edit rng)
  var bodies = harvest.deal_into_tray(kinds, edit rng)
  shake(edit bodies, 18.0)
  expect mean_height(bodies, 6.0, 20.0) > mean_height(bodies, 2.0, 6.0) + 15.0
  expect count_in(:air, kinds, bodies).grit > 20
}

test "it's size that sorts a heap, whichever pieces are the heavier" {
  large_milligrams = each(1, 1000)
  var rng = random.new(3)
  var bodies = harvest.deal_into_tray(List.filled(400, Kind.kernel), edit rng)
  for i, edit body in bodies {
    (body.radius, body.milligrams) = if i % 4 == 0 { (4.5, large_milligrams) } else { (2.5, 40) }
  }

  shake(edit bodies, 18.0)
  expect mean_height(bodies, 4.5, 4.5) > mean_height(bodies, 2.5, 2.5) + 12.0
}
