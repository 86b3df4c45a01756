// How the year ended, and what can be done next.
import ./ledger { in_grams }
import ./play
import ./readings { in_millimeters }
import ./rules/flaw { Kind }
import ./rules/neighbor
import ./visit

table name_of(kind: Kind) -> Str {
  :notch  => "a notch"
  :icing  => "a break in the icing"
  :cherry => "a half cherry"
}

pub view Outcome() {
  live game = visit.game
  live total = "You ate {in_grams(@game.score())} in {@game.album.size.with_noun("year", "years")}"

  <section class="paper outcome" aria-label="Outcome" aria-live="polite">
    match visit.phase {
      :carving | :inspecting => <h2>"Hold your breath…"</h2>
      :passed => {
        <h2>"She took it back as whole"</h2>
        <p>"{@total}, and nobody's the wiser."</p>
        <p>
          "Next year she'll overlook up to {in_millimeters(neighbor.tolerance(@game.year() + 1))}, old seams included."
        </p>
      }
      :won => {
        <h2>"The perfect crime"</h2>
        <p>"{@total}. Another helping could finish it, so you retire unsuspected."</p>
      }
      :caught(flaw) => {
        <h2 class="caught">"Caught in year {@game.year()}"</h2>
        <p>"She's pointing at {name_of(flaw.kind)} that measures {in_millimeters(flaw.tenths)}."</p>
        <p>
          if @game.album.is_empty() {
            "You didn't get away with a gram."
          } else {
            "{@total} before anyone noticed."
          }
        </p>
      }
    }
  </section>
}

// These all take the same place, away from Eat, so that a double click can't cut the cake.
pub view NextStep() {
  match visit.phase {
    :carving => <HandBack/>
    :inspecting => <button class="primary" disabled>"She's looking…"</button>
    :passed => <button class="primary" autofocus on.click={visit.next_year()}>
      "On to year {play.game.year() + 1}"
    </button>
    :won | :caught(_) => {
      <div class="again">
        <button class="primary" autofocus on.click={visit.start_over(play.game.recipe)}>
          "Same cake again"
        </button>
        <button on.click={visit.bake_another()}>"Bake another"</button>
      </div>
    }
  }
}

view HandBack() {
  live is_doomed = play.game.can_hand_back() and readings.gives_warning

  <button
    class="hand-back"
    class.primary={play.game.can_hand_back() and not @is_doomed}
    disabled={not play.game.can_hand_back()}
    on.click={visit.hand_back()}
  >
    if @is_doomed { "Hand it back anyway" } else { "Hand it back" }
  </button>
}
