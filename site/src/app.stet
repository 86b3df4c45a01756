import ./album { Album }
import ./best
import ./board { Board }
import ./closer
import ./gauges { Gauges }
import ./hints
import ./keys
import ./ledger { Ledger }
import ./menu { Menu }
import ./outcome { NextStep, Outcome }
import ./play
import ./portrait { Neighbor }
import ./rehearsal { RehearsalCard }
import ./sounds
import ./tools { Tools }
import ./visit

// No handler, action or task changes the saved game but by a move of the rules. Each of the other
// four is a line or two that saves a slot of its own.
claim never uses Storage.set except [
  play.make,
  best.offer,
  hints.switch,
  sounds.toggle,
  closer.toggle,
]

view Page() {
  <main class="game light" on.keydown={keys.press(event)}>
    <header>
      <h1>"The " <em>"Untouched"</em> " Fruitcake"</h1>
      <p>"Steal a slice, close the gap, and hand it back as whole."</p>
      <Menu/>
    </header>
    <Ledger/>
    <Board/>
    <div class="controls">
      if play.game.is_rehearsing() { <RehearsalCard/> } else { <Neighbor/> }
      if visit.phase == :carving { <Tools/> } else { <Outcome/> }
      <section class="paper inspection" aria-label="Inspection">
        <div class="readings"><Gauges/></div>
        <div class="next-step"><NextStep/></div>
      </section>
    </div>
    <Album/>
  </main>
}
