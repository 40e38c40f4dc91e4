import ./controls { Controls }
import ./purity { Purity }
import ./session
import ./stage { Stage }

view Page() {
  <main class="dark">
    <div class="scene">
      <Stage/>
      <header>
        <h1>"The Winnowing Tray"</h1>
      </header>
      <Purity tally={session.in_tray}/>
    </div>
    <footer>
      <Controls/>
    </footer>
  </main>
}
