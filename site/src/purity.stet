// The panel that names the lot, and counts what's in the tray and the sack.
import browser
import ./picture/camera { Camera }
import ./picture/pen { keep_painted }
import ./picture/pieces { paint_piece }
import ./rules/harvest { Lot }
import ./rules/stock { Kind }
import ./rules/tally { Tally, percent }
import ./rules/vector { xy }

pub view Purity(lot: Lot, tally: Tally, sack: Tally) {
  <section class="purity" aria-label="The tray and the sack">
    <p id="lot">{lot.title}</p>
    <div class="headline">
      if tally.purity() is some(share) {
        <p id="purity"><strong>{percent(share)}</strong>" pure"</p>
        <p id="fraction">
          "{tally.kernels.with_noun("kernel", "kernels")} in {tally.total().with_noun("piece", "pieces")}"
        </p>
      } else {
        <p id="purity"><strong>"Empty"</strong></p>
        <p id="fraction">"Nothing is in the tray"</p>
      }
    </div>
    <div class="shares" aria-hidden="true">
      for kind in Kind.all {
        <span class="kind-{kind.name}" style.flex-grow="{tally.count(kind)}"></span>
      }
    </div>
    <ul id="counts">
      for kind in Kind.all {
        <li class.gone={tally.count(kind) == 0}>
          <canvas aria-hidden="true" on.mount={await paint_sample(element, kind)}></canvas>
          <span>"{kind.plural} "</span>
          <b>"{tally.count(kind)}"</b>
        </li>
      }
    </ul>
    <p id="sack">
      <span>"Sack "</span>
      if sack.purity() is some(share) {
        <b>"{sack.kernels.with_noun("kernel", "kernels")}, {percent(share)} pure"</b>
      } else {
        <b>"Empty"</b>
      }
    </p>
  </section>
}

fn paint_sample(canvas: HTMLCanvasElement, kind: Kind) {
  scale = match kind {
    :grit => 4.5
    :stone => 15.0
    else => 11.0
  }

  camera = Camera { size: xy(52.0, 40.0), origin: xy(24.0, 20.0), scale }
  await keep_painted(canvas, camera, pen => paint_piece(pen, kind, 1.0))
}
