import ./album { Album }
import ./board { Board }
import ./gauges { Gauges }
import ./keys
import ./ledger { Ledger }
import ./menu { Menu }
import ./outcome { NextStep, Outcome }
import ./portrait { Neighbor }
import ./tools { Tools }
import ./visit

view Page() {
  <main class="game light" on.keydown={keys.press(event)}>
    <header>
      <h1>"The " <em>"Untouched"</em> " Fruitcake"</h1>
      <p>"Steal a slice, close the gap, and hand it back as whole."</p>
      <Menu/>
    </header>
    <Ledger/>
    <Board/>
    <div class="controls">
      <Neighbor/>
      if visit.phase == :carving { <Tools/> } else { <Outcome/> }
      <section class="paper inspection" aria-label="Inspection">
        <Gauges/>
        <NextStep/>
      </section>
    </div>
    <Album/>
  </main>
}
