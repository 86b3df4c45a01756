import ./board { Board }
import ./ledger { Ledger }
import ./tools { Tools }

view Page() {
  <main class="game light">
    <header>
      <h1>"The " <em>"Untouched"</em> " Fruitcake"</h1>
    </header>
    <Ledger/>
    <Board/>
    <div class="controls">
      <Tools/>
    </div>
  </main>
}
