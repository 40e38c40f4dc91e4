// How the harvest has turned out.
import ./tally { Tally, percent }
import ./world { World }

const all_kernels = 1000

pub data Verdict { kernels: Int, purity: Int }

pub fn verdict(world: World) -> Verdict? {
  spec sack = world.count(:sack)
  claim (result is not none)
    == (world.is_at_rest()
      and (every body in world.bodies { body.place is :ground | :sack })
      and (any body in world.bodies { body.place == :sack }))

  claim if result is some(found) {
    found.kernels == sack.kernels and sack.purity() == found.purity
  }

  claim if result is some(found) {
    found.is_perfect() == (sack.kernels == 1000 and sack.total() == 1000)
  }

  if not world.is_at_rest() or world.bodies.any(body => body.place is not :ground | :sack) {
    return none
  }

  in_sack = world.count(:sack)
  Verdict { kernels: in_sack.kernels, purity: try in_sack.purity() }
}

pub fn Verdict.is_perfect(self) -> Bool { @kernels == all_kernels and @purity == 1000 }

pub fn Verdict.heading(self) -> Str {
  if @is_perfect() { "Not a kernel lost" } else { "The harvest is in" }
}

pub fn Verdict.figures(self) -> Text {
  "{@kernels.with_commas()} of {all_kernels.with_commas()} kernels, {percent(@purity)} pure"
}
