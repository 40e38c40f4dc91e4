// What each piece is. Nothing outside this file can add a piece, remove one or change its kind.
import bytes { Bytes }

pub table Kind | plural: Str {
  kernel       | "Kernels"
  coated       | "Coated kernels"
  husk         | "Husks"
  grit         | "Grit"
  stone        | "Stones"
}

// A piece keeps its position in `kinds` for good. `dealt` is what there was at the start, and
// `rubbed` is how many coats have come off since.
pub type Stock {
  pub readonly kinds: List<Kind>,
  pub readonly dealt: List<Kind>,
  pub readonly rubbed: Int,
}
  claim @rubbed >= 0 and @kinds.size == @dealt.size + @rubbed
  claim how_many(@kinds, :kernel) == how_many(@dealt, :kernel) + @rubbed
  claim how_many(@kinds, :husk) == how_many(@dealt, :husk) + @rubbed
  claim how_many(@kinds, :coated) == how_many(@dealt, :coated) - @rubbed
  claim how_many(@kinds, :grit) == how_many(@dealt, :grit)
  claim how_many(@kinds, :stone) == how_many(@dealt, :stone)

pub Stock is Bytes

spec fn how_many(kinds: [Kind], wanted: Kind) -> Int { kinds.count(kind => kind == wanted) }

// Whether a piece that was a coated kernel has become a bare one.
pub spec fn is_freed(before: Stock, after: Stock, index: Int) -> Bool {
  before.kinds[index] == :coated and after.kinds[index] == :kernel
}

// Whether it's worth keeping, in its coat or out of it.
pub fn Kind.is_grain(self) -> Bool { self is :kernel | :coated }

pub fn Stock.new(kinds: [Kind]) -> Stock {
  claim result.kinds == kinds and result.dealt == kinds and result.rubbed == 0

  Stock { kinds, dealt: kinds, rubbed: 0 }
}

// The coated kernel at `index` becomes a bare one, and its husk becomes the last piece.
pub fn Stock.free_kernel(edit self, index: Int) {
  proved require 0 <= index < @kinds.size and @kinds[index] == :coated
  claim @kinds.size == old @kinds.size + 1
  claim @kinds[index] == :kernel and @kinds[@kinds.size - 1] == :husk
  claim every other in 0..old @kinds.size { other == index or @kinds[other] == (old @kinds)[other] }
  claim @dealt == old @dealt and @rubbed == old @rubbed + 1

  @kinds[index] = :kernel
  @kinds.push(:husk)
  @rubbed += 1
}
