import widgets/dialog
import widgets/toasts
import ./coach { Coach, Verdict }
import ./controls { Controls }
import ./ledger { Ledger }
import ./purity { Purity }
import ./session
import ./stage { Stage }
import ./toolbar { Toolbar }

view Page() {
  var is_counting = false

  <main class="dark">
    <div class="scene">
      <Stage/>
      <header>
        <h1>"The Winnowing Tray"</h1>
        <Toolbar on.count={@is_counting = true}/>
      </header>
      <Purity tally={session.in_tray}/>
      <Verdict/>
    </div>
    <footer>
      <Coach/>
      <Controls/>
    </footer>
    if @is_counting {
      <Ledger world={session.world} on.close={@is_counting = false}/>
    }
    <dialog.ConfirmDialog/>
    <toasts.ToastList/>
  </main>
}
