// Where each kind of piece has come down.
import ./stock { Kind }
import ./world { World }

// The stretch of ground that holds the middle four fifths of one kind. `count` includes the strays.
pub data Band { kind: Kind, count: Int, from: F64, to: F64 }

pub fn bands(world: World) -> List<Band> {
  Kind.all.filter_map(kind => {
    var spots = List<F64>()
    for index, body in world.bodies {
      if body.place == :ground and world.stock.kinds[index] == kind { spots.push(body.position.x) }
    }

    band(kind, spots)
  })
}

fn band(kind: Kind, spots: [F64]) -> Band? {
  if spots.is_empty() { return none }
  sorted = spots.sorted()
  strays = spots.size / 10
  Band { kind, count: spots.size, from: sorted[strays], to: sorted[spots.size - 1 - strays] }
}

pub fn Band.middle(self) -> F64 { (@from + @to) / 2.0 }

pub fn Band.label(self) -> Text {
  match @kind {
    :kernel => @count.with_noun("kernel", "kernels")
    :coated => "{@count} coated"
    :husk => @count.with_noun("husk", "husks")
    :grit => "{@count} grit"
    :stone => @count.with_noun("stone", "stones")
  }
}

// Moves labels, whose middles are in order, so that they don't overlap or run off either end.
pub fn spread_out(middles: [F64], label_width: F64, room: F64) -> List<F64> {
  var spots = List<F64>(), least = label_width / 2.0
  for index, middle in middles {
    most = room - label_width * (F64(middles.size - index) - 0.5)
    spots.push(min(max(middle, least), most))
    least = spots[index] + label_width
  }

  spots
}

expect band(:husk, []) is none

expect band(:husk, [900.0, 5.0, 3.0, 4.0, 9.0, 8.0, 7.0, 6.0, 2.0, 0.0])
  == Band { kind: :husk, count: 10, from: 2.0, to: 9.0 }

expect spread_out([0.0, 1.0, 50.0, 99.0, 100.0], 10.0, 100.0) == [5.0, 15.0, 50.0, 85.0, 95.0]
