// Where every gram has gone.
import ./best
import ./rules/piece { baked_grams }
import ./visit

pub fn in_grams(grams: Int) -> Text { "{grams.with_commas()} g" }

pub view Ledger() {
  live game = visit.game

  <section class="ledger" aria-label="Ledger">
    <div class="standing">
      <h2 class="year">"Year {@game.year()}"</h2>
      <div class="score">
        <strong>{in_grams(@game.score())}</strong>
        <span>"eaten unnoticed"</span>
      </div>
    </div>
    <dl>
      <div><dt>"Eaten this year"</dt><dd>{in_grams(@game.helping())}</dd></div>
      <div><dt>"On the plate"</dt><dd>{in_grams(@game.cake.remaining())}</dd></div>
      <div class="total"><dt>"As baked"</dt><dd>{in_grams(baked_grams)}</dd></div>
    </dl>
    if best.score > 0 {
      <p class="best">"Your best is {in_grams(max(best.score, @game.score()))}"</p>
    }
  </section>
}
