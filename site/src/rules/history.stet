// The pushes that Undo can take back. Only `follow` and `catch_up` forget any.
import ./cake { Cake }
import ./game { Game }
import ./moves { Move }

const most_steps = 200

// A step is the game as it was before a push. A rehearsal has steps of its own, so that the real
// ones are still there if it's put back. `real_cake` is as this tab's last move left it.
pub type History { real: List<Game>, rehearsed: List<Game>, real_cake: Cake? }

pub fn History.new() -> History { History { real: [], rehearsed: [], real_cake: none } }

// The steps for the cake that's on the table.
fn History.steps_in(self, game: Game) -> edit List<Game> {
  if game.is_rehearsing() { @rehearsed } else { @real }
}

// What Undo would go back to.
pub fn History.last_step(self, game: Game) -> read Game? { @steps_in(game).last() }

// Follows a move that this tab has made. One that was refused changes nothing here.
pub fn History.follow(edit self, move: Move, before: Game, after: Game) {
  @real_cake = after.cake
  edit steps = @steps_in(after)
  match move {
    :push(..) => {
      // A push that was blocked leaves nothing to undo.
      if not after.on_table().lies_as(before.on_table()) { steps.push(before) }
      if steps.size > most_steps { _ = steps.remove(0) }
    }
    :undo(_) => _ = steps.pop()
    :eat(_) | :rehearse(_) | :lift_out(_) | :do_for_real | :hand_back | :start_over(_) =>
      steps.clear()
    :put_back | :start_next_year => {}
  }
}

// Once another tab has changed a cake, this one's pushes on it aren't the latest. A rehearsal there
// leaves the real cake alone.
pub fn History.catch_up(edit self, newest: Game) {
  @rehearsed.clear()
  if @real_cake != newest.cake { @real.clear() }
}
