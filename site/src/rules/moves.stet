// All that a player can do to a game.
import ./fitting { Grip }
import ./game { Game, Recipe, Refusal, is_fair_change }
import ./knife { Knife }
import ./plane { Motion }

pub type Move =
  | eat(Knife)
  | push(index: Int, wanted: Motion, grip: Grip)
  | undo(earlier: Game)
  | hand_back
  | start_next_year
  | start_over(Recipe)

// Starting over leaves nothing of the old game, and every other move is a fair change to it.
pub spec fn may_lead(move: Move, before: Game, after: Game) -> Bool {
  if move is :start_over(recipe) {
    after.recipe == recipe
      and after.cake.eaten == 0
      and after.album.is_empty()
      and after.stage is :carving
  } else {
    is_fair_change(before, after)
  }
}

// `seen` is the game that the player was looking at. Returns false if the move was refused.
pub fn make(move: Move, seen: Game, edit game: Game) -> Bool {
  claim not result or may_lead(move, old game, game)
  claim result or identical(game, old game)

  // Nothing is ever done to a game that the player hasn't seen.
  claim if result { old game == seen }

  // Otherwise, only a bite, a push or an undo can be refused.
  claim if old game == seen and move is :hand_back | :start_next_year | :start_over(_) { result }

  if game != seen { return false }
  match move {
    :eat(knife) => game.eat(knife) catch Refusal(_) { return false }
    :push(index, wanted, grip) => return game.push(index, wanted, grip)
    :undo(earlier) => return game.undo(earlier)
    :hand_back => game.hand_back()
    :start_next_year => game.start_next_year()
    :start_over(recipe) => game = Game(recipe)
  }

  true
}
