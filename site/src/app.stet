import ./stage { Stage }

view Page() {
  <main class="dark">
    <div class="scene">
      <Stage/>
      <header>
        <h1>"The Winnowing Tray"</h1>
      </header>
    </div>
  </main>
}
