import widgets/dialog
import widgets/toasts
import ./coach { Coach, Verdict }
import ./controls { Controls }
import ./purity { Purity }
import ./session
import ./stage { Stage }
import ./toolbar { Toolbar }

view Page() {
  <main class="dark">
    <div class="scene">
      <Stage/>
      <header>
        <h1>"The Winnowing Tray"</h1>
        <Toolbar/>
      </header>
      <Purity tally={session.in_tray}/>
      <Verdict/>
    </div>
    <footer>
      <Coach/>
      <Controls/>
    </footer>
    <dialog.ConfirmDialog/>
    <toasts.ToastList/>
  </main>
}
