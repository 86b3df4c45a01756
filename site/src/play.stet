// The game that's being played, which is saved at every change. Only pushes can be undone.
import storage
import extra/undo { History }
import ./best
import ./rules/cake { Cake }
import ./rules/fitting { Grip }
import ./rules/game { Game, Recipe, family_recipe }
import ./rules/knife { Knife }
import ./rules/moves { Move }
import ./rules/plane { Motion }

var pushes = History<Game>.new(max_steps: 200)

// A rehearsal has an Undo of its own, so that the real pushes are still there if it's put back.
var rehearsed_pushes = History<Game>.new(max_steps: 200)

pub live can_undo = if @game.is_rehearsing() {
  @rehearsed_pushes.can_undo()
} else {
  @pushes.can_undo()
}

// The real cake, as this tab's last move left it.
var own_cake: Cake? = none

live saved = storage.slot("game", Game(family_recipe), on.outside_change: catch_up())
pub live game = @saved.value

// Once another tab has changed a cake, this one's pushes on it aren't the latest. A rehearsal there
// leaves the real cake alone.
fn catch_up() {
  @rehearsed_pushes.clear()
  if @own_cake != @game.cake { @pushes.clear() }
}

// This is the only way to change the game, as app.stet claims. A tab that has missed another's
// change only catches up.
fn make(move: Move, seen: Game) -> ignorable Bool {
  if not @saved.change(it => moves.make(move, seen, edit it)) { return false }
  @own_cake = @game.cake
  true
}

// Returns false if the portion is refused.
pub fn eat(knife: Knife) -> Bool {
  if not make(:eat(knife), @game) { return false }
  @pushes.clear()
  true
}

pub fn rehearse(knife: Knife) -> Bool {
  if not make(:rehearse(knife), @game) { return false }
  @rehearsed_pushes.clear()
  true
}

pub fn lift_out(knife: Knife) -> Bool {
  if not make(:lift_out(knife), @game) { return false }
  @rehearsed_pushes.clear()
  true
}

// Returns false unless the rehearsed cake is just as it was shown.
pub fn do_for_real(shown: Game) -> Bool {
  if not make(:do_for_real, shown) { return false }
  @pushes.clear()
  true
}

pub fn put_back() -> Bool { make(:put_back, @game) }

pub fn push(index: Int, wanted: Motion, grip: Grip) {
  before = @game
  if not make(:push(index, wanted, grip), before) { return }

  // A push that was blocked leaves nothing to undo.
  if @game.on_table().lies_as(before.on_table()) { return }
  edit history = if before.is_rehearsing() { @rehearsed_pushes } else { @pushes }
  history.record(before)
}

pub fn undo_push() {
  var earlier = copy @game
  if @game.is_rehearsing() {
    if @rehearsed_pushes.undo(edit earlier) { make(:undo(earlier), @game) }
  } else if @pushes.undo(edit earlier) and not make(:undo(earlier), @game) {
    // If this tab had only missed a rehearsal, the step is still good.
    @pushes.redo(edit earlier)
  }
}

// Returns false unless the cake is just as it was shown.
pub fn hand_back(shown: Game) -> Bool {
  if not make(:hand_back, shown) { return false }
  @pushes.clear()
  true
}

pub fn start_next_year() { make(:start_next_year, @game) }

pub fn start_over(recipe: Recipe) {
  best.offer(@game.score())
  if make(:start_over(recipe), @game) { @pushes.clear() }
}
