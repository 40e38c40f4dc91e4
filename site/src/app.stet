import site
import widgets/dialog
import ./about { About }
import ./coach { Coach, Verdict }
import ./controls { Controls }
import ./keys
import ./ledger { Ledger }
import ./notices { Notices }
import ./purity { Purity }
import ./session
import ./stage { Stage }
import ./toolbar { Toolbar }

// The built site works from any folder.
const config = site.Config { base: "./" }

view Page() {
  var is_counting = false
  var is_reading = false

  <main class="dark" on.keydown={keys.press(event)}>
    <div class="scene">
      <Stage/>
      <header>
        <h1>"The Winnowing Tray"</h1>
        <Toolbar on.count={@is_counting = true} on.about={@is_reading = true}/>
      </header>
      <Purity lot={session.world.latest_lot()} tally={session.in_tray} sack={session.in_sack}/>
      <Verdict/>
    </div>
    <footer>
      <Coach/>
      <Controls/>
    </footer>
    if @is_counting {
      <Ledger world={session.world} on.close={@is_counting = false}/>
    }
    if @is_reading { <About on.close={@is_reading = false}/> }
    <dialog.ConfirmDialog/>
    <Notices/>
  </main>
}
