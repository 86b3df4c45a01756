// The game that's being played, which is saved at every change. Only pushes can be undone.
import storage
import extra/undo { History }
import ./best
import ./rules/fitting { Grip }
import ./rules/game { Game, Recipe }
import ./rules/knife { Knife }
import ./rules/moves { Move }
import ./rules/plane { Motion }

// Everyone's first cake is this one, on which the knife starts in a forgiving place.
const family_recipe = 10

var pushes = History<Game>.new(max_steps: 200)
pub live can_undo = @pushes.can_undo()

// Once another tab has changed the game, this one's pushes aren't the latest.
live saved = storage.slot("game", Game(family_recipe), on.outside_change: @pushes.clear())
pub live game = @saved.value

// This is the only way to change the game, as app.stet claims. A tab that has missed another's
// change only catches up.
fn make(move: Move, seen: Game) -> ignorable Bool {
  @saved.change(it => moves.make(move, seen, edit it))
}

// Returns false if the portion is refused.
pub fn eat(knife: Knife) -> Bool {
  if not make(:eat(knife), @game) { return false }
  @pushes.clear()
  true
}

pub fn push(index: Int, wanted: Motion, grip: Grip) {
  before = @game
  if not make(:push(index, wanted, grip), before) { return }

  // A push that was blocked leaves nothing to undo.
  if not @game.cake.lies_as(before.cake) { @pushes.record(before) }
}

pub fn undo_push() {
  var earlier = copy @game
  if @pushes.undo(edit earlier) { make(:undo(earlier), @game) }
}

// Returns false unless the cake is just as it was shown.
pub fn hand_back(shown: Game) -> Bool {
  @pushes.clear()
  make(:hand_back, shown)
}

pub fn start_next_year() { make(:start_next_year, @game) }

pub fn start_over(recipe: Recipe) {
  best.offer(@game.score())
  make(:start_over(recipe), @game)
  @pushes.clear()
}
