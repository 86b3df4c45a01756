import ./board { Board }
import ./gauges { Gauges }
import ./ledger { Ledger }
import ./tools { Tools }

view Page() {
  <main class="game light">
    <header>
      <h1>"The " <em>"Untouched"</em> " Fruitcake"</h1>
    </header>
    <Ledger/>
    <Board/>
    <div class="controls">
      <Tools/>
      <section class="paper" aria-label="The neighbor"><Gauges/></section>
    </div>
  </main>
}
