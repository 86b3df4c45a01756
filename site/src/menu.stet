// The rules of the game, and the way to abandon one.
import icons { Icon }
import widgets/dialog
import widgets/shortcuts
import ./keys
import ./ledger { in_grams }
import ./play
import ./readings { in_millimeters }
import ./rules/game { appetite, rehearsals_a_year, smallest_portion }
import ./rules/neighbor { first_tolerance, last_tolerance, tightening }
import ./sounds
import ./visit

action ask_for_new_cake() {
  skip if running

  is_under_way = play.game.cake.eaten > 0 and visit.phase is :carving | :inspecting | :passed
  if is_under_way or play.game.is_rehearsing() {
    detail = "This game ends, and you start again at year 1 with a different cake."
    if not await dialog.confirm("Give up on this cake?", detail: detail, accept: "Give it up") {
      return
    }
  }

  visit.bake_another()
}

pub view Menu() {
  var shows_help = false

  <div class="menu">
    <button on.click={@shows_help = true}><Icon name={icons.book_open}/>"How to play"</button>
    <button on.click={ask_for_new_cake()}><Icon name={icons.cake}/>"New cake"</button>
    <button aria-label="Sound" aria-pressed={sounds.is_on} on.click={sounds.toggle()}>
      <Icon name={if sounds.is_on { icons.volume_2 } else { icons.volume_x }}/>
    </button>
  </div>
  if @shows_help { <Help on.close={@shows_help = false}/> }
  <dialog.ConfirmDialog/>
}

view Help(on.close) {
  <dialog.Dialog class="help" aria-label="How to play" on.close={on.close()}>
    <h2 tabindex="-1" autofocus>"How to play"</h2>
    <ol>
      <li>
        <b>"Cut. "</b>
        "Drag a line across the cake, and eat a strip or a wedge. A portion is at least "
        "{in_grams(smallest_portion)}, and you have room for {in_grams(appetite)} a year."
      </li>
      <li>
        <b>"Mend. "</b>
        "Slide and turn the pieces until the wound closes. You can undo a push, but not a bite."
      </li>
      <li>
        <b>"Hand it back. "</b>
        "If it passes, what you ate is scored, and the same pieces return next year, stuck together."
      </li>
    </ol>
    <h3>"Rehearsals"</h3>
    <p>
      "To see how a cut will close before you bite, choose " <b>"Rehearse"</b>
      ". The portion is lifted out in pretense, and you can mend the cake and lift out more, as far "
      "as you have room. Then "
      <b>"Do it for real"</b>
      " eats it all and leaves the pieces as they "
      "lie, and " <b>"Put it back"</b> " restores the cake and the knife. You have "
      "{rehearsals_a_year} rehearsals a year. Starting one spends it, and unused ones don't carry over."
    </p>
    <h3>"A closer look"</h3>
    <p>
      <b>"Closer"</b>
      " shows the middle of the cake at twice the size, so a drag goes half as far. Switch it off "
      "and on to center it again. If a handle or the gold knob is out of sight, draw a new line, or "
      "use the Turn buttons or the keys. An arrow at the edge points to each ring that's out of sight."
    </p>
    <h3>"What Mrs. Pruitt measures"</h3>
    <ul>
      <li><b>"Notches: "</b> "a gap, a dent in the outline, or a cut side left bare."</li>
      <li>
        <b>"Icing: "</b>
        "how far the cut end of a line is from an end across the cut, or around the "
        "corner where two seams cross. "
        "A bend that has lost its tip counts only where the whole line is gone."
      </li>
      <li>
        <b>"Cherries: "</b> "how far a cut cherry is from a partner. A thin sliver counts for less."
      </li>
    </ul>
    <p>
      "She overlooks {in_millimeters(first_tolerance)} at first, and {in_millimeters(tightening)} "
      "less each year, down to {in_millimeters(last_tolerance)}. A red ring marks a flaw that "
      "she'll see, and an amber one a flaw that she'll see next year. To be rid of an old seam, eat it."
    </p>
    <details>
      <summary>"Keys"</summary>
      <shortcuts.Sheet commands={keys.commands}/>
    </details>
    <footer><button class="primary" on.click={on.close()}>"Got it"</button></footer>
  </dialog.Dialog>
}
