// The game that's being played, which is saved at every change. Only pushes can be undone.
import storage
import ./best
import ./rules/fitting { Grip }
import ./rules/game { Game, Recipe, family_recipe }
import ./rules/history { History }
import ./rules/knife { Knife }
import ./rules/moves { Move }
import ./rules/plane { Motion }

live saved = storage.slot("game", Game(family_recipe), on.outside_change: catch_up())
pub live game = @saved.value

var pushes = History()
pub live can_undo = @pushes.last_step(@game) is not none

fn catch_up() { @pushes.catch_up(@game) }

// This is the only way to change the game, as app.stet claims. A tab that has missed another's
// change only catches up.
fn make(move: Move, seen: Game) -> ignorable Bool {
  if not @saved.change(it => moves.make(move, seen, edit it)) { return false }
  @pushes.follow(move, seen, @game)
  true
}

// These return false if the portion is refused.
pub fn eat(knife: Knife) -> Bool { make(:eat(knife), @game) }
pub fn rehearse(knife: Knife) -> Bool { make(:rehearse(knife), @game) }
pub fn lift_out(knife: Knife) -> Bool { make(:lift_out(knife), @game) }

// These return false unless the cake is just as it was shown.
pub fn do_for_real(shown: Game) -> Bool { make(:do_for_real, shown) }
pub fn hand_back(shown: Game) -> Bool { make(:hand_back, shown) }

pub fn put_back() -> Bool { make(:put_back, @game) }

pub fn push(index: Int, wanted: Motion, grip: Grip) { make(:push(index, wanted, grip), @game) }

pub fn undo_push() {
  if @pushes.last_step(@game) is some(earlier) { make(:undo(earlier), @game) }
}

pub fn start_next_year() { make(:start_next_year, @game) }

pub fn start_over(recipe: Recipe) {
  best.offer(@game.score())
  make(:start_over(recipe), @game)
}
