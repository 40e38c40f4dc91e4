// A count of every piece, wherever it is.
import fields
import extra/data_table { column }
import widgets/dialog
import ./rules/body { Place }
import ./rules/stock { Kind }
import ./rules/world { World }

data Row {
  name: Text,
  tray: Int,
  moving: Int,
  ground: Int,
  baskets: Int,
  sack: Int,
  total: Int,
  dealt: Int,
}

Row is fields.Fields

fn row_for(kind: Kind, world: World) -> Row {
  tray = world.count(:tray).count(kind)
  moving = [Place.air, :scoop, :stream].sum(place => world.count(place).count(kind))
  ground = world.count(:ground).count(kind)
  baskets = [Place.first_basket, :second_basket].sum(place => world.count(place).count(kind))
  sack = world.count(:sack).count(kind)
  total = tray + moving + ground + baskets + sack
  dealt = world.stock.dealt.count(other => other == kind)
  Row { name: kind.plural, tray, moving, ground, baskets, sack, total, dealt }
}

pub view Ledger(world: World, on.close) {
  live columns = [
    column("name", "Piece", sortable: false),
    column("tray", "Tray", sortable: false, numeric: true),
    column("moving", "Air or scoop", sortable: false, numeric: true),
    column("ground", "Ground", sortable: false, numeric: true),
    column("baskets", "Baskets", sortable: false, numeric: true),
    column("sack", "Sack", sortable: false, numeric: true),
    column("total", "In all", sortable: false, numeric: true),
    column("dealt", "At the start", sortable: false, numeric: true),
  ]
  live rows = Kind.all.map(kind => row_for(kind, world))
  live table = data_table.table(@rows, row => row.name, @columns)

  <dialog.Dialog class="roomy" aria-label="Every piece" on.close={on.close()}>
    <h2 tabindex="-1" autofocus>"Every piece"</h2>
    <p id="rubbed">
      "You've rubbed off {world.stock.rubbed.with_noun("coat", "coats")}. "
      "Each leaves one kernel and one husk, and nothing else changes the totals."
    </p>
    <div class="ledger"><data_table.Table table={@table} label="Pieces" cards={false}/></div>
    <button on.click={on.close()}>"Close"</button>
  </dialog.Dialog>
}
