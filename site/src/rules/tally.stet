// Counting pieces, and the purity that follows from the count.
import ./body { Body, Place }
import ./stock { Kind }

pub data Tally {
  kernels: Size = 0,
  coated: Size = 0,
  husks: Size = 0,
  grit: Size = 0,
  stones: Size = 0,
}

pub fn Tally.count(self, kind: Kind) -> Size {
  match kind {
    :kernel => @kernels
    :coated => @coated
    :husk => @husks
    :grit => @grit
    :stone => @stones
  }
}

pub fn Tally.total(self) -> Int { @kernels + @coated + @husks + @grit + @stones }
pub fn Tally.grain(self) -> Int { @kernels + @coated }

// Counts the pieces that are in one place. A piece has the same position in both lists.
pub fn count_in(place: Place, kinds: [Kind], bodies: [Body]) -> Tally {
  proved require kinds.size == bodies.size
  spec pieces = range_list(0, kinds.size)
  claim every kind: Kind {
    result.count(kind) == pieces.count(i => bodies[i].place == place and kinds[i] == kind)
  }

  claim result.total() == bodies.count(body => body.place == place)

  var tally = Tally {}
  for i, body in bodies {
    if body.place != place { continue }
    match kinds[i] {
      :kernel => tally.kernels += 1
      :coated => tally.coated += 1
      :husk => tally.husks += 1
      :grit => tally.grit += 1
      :stone => tally.stones += 1
    }
  }

  tally
}

// The share of the pieces that are bare kernels, in thousandths and rounded down.
pub fn Tally.purity(self) -> Int? {
  claim (result is none) == (@total() == 0)
  claim if result is some(share) { share * @total() <= 1000 * @kernels < (share + 1) * @total() }

  // Nobody is told that their grain is clean while anything else is in it.
  claim (result == 1000) == (@kernels > 0 and @coated + @husks + @grit + @stones == 0)

  if @total() == 0 { return none }
  Int(i128(@kernels) * 1000 / @total())
}

pub fn Tally.is_clean(self) -> Bool { @purity() == 1000 }

pub fn percent(thousandths: Int) -> Text { "{thousandths / 10}.{thousandths % 10}%" }
