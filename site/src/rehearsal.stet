// The rehearsal that's under way, and the two ways to end it.
import icons { Icon }
import ./aim
import ./ledger { in_grams }
import ./mend
import ./play
import ./pointer
import ./sounds

// A key or a second finger can end a rehearsal in the middle of a drag.
pub fn do_for_real() {
  if not play.game.is_rehearsing() { return }
  shown = mend.shown
  mend.let_go()
  if not play.do_for_real(shown) { return }
  aim.put_down()
  sounds.make(:munch)
}

pub fn put_back() {
  knife = copy (play.game.rehearsal else return).knife

  // Dropping a drag moves the knife too, so that has to come first.
  pointer.cancel()
  if play.put_back() { aim.take_up(knife) }
}

// This takes Mrs. Pruitt's place, where there's no other control. So a double click on Rehearse
// can't end the rehearsal, and one here can't eat or hand the cake back.
pub view RehearsalCard() {
  <section class="rehearsal" aria-label="Rehearsal">
    <h2><Icon name={icons.drama}/>"Rehearsal"</h2>
    <p class="lifted" role="status">"{in_grams(play.game.lifted())} lifted out"</p>
    <div class="endings">
      <button on.click={do_for_real()}>"Do it for real"</button>
      <button on.click={put_back()}>"Put it back"</button>
    </div>
  </section>
}
