// All that a player can do to a game.
import ./fitting { Grip }
import ./game { Game, Recipe, Refusal, is_fair_change }
import ./knife { Knife }
import ./plane { Motion }

pub type Move =
  | eat(Knife)
  | rehearse(Knife)
  | lift_out(Knife)
  | do_for_real
  | put_back
  | push(index: Int, wanted: Motion, grip: Grip)
  | undo(earlier: Game)
  | hand_back
  | start_next_year
  | start_over(Recipe)

// Starting over leaves nothing of the old game, and every other move is a fair change to it.
pub spec fn may_lead(move: Move, before: Game, after: Game) -> Bool {
  if move is :start_over(recipe) {
    after.recipe == recipe
      and after.cake.eaten == 0
      and after.album.is_empty()
      and after.stage is :carving
      and after.rehearsal is none
      and after.rehearsals_left == 3
  } else {
    is_fair_change(before, after)
  }
}

// `seen` is the game that the player was looking at. Returns false if the move was refused.
pub fn make(move: Move, seen: Game, edit game: Game) -> Bool {
  claim not result or may_lead(move, old game, game)
  claim result or identical(game, old game)

  // Nothing is ever done to a game that the player hasn't seen.
  claim if result { old game == seen }

  // Short of a new game, only doing it for real lets a rehearsal touch the real cake.
  claim if result and (seen.is_rehearsing() or move is :rehearse(_)) {
    match move {
      :start_over(_) => true
      :do_for_real => identical(game.cake, (old game).on_table())
      else => identical(game.cake, old game.cake)
    }
  }

  // On a game that was seen, these are never refused, and a rehearsal can be ended either way.
  claim if old game == seen and move is :hand_back | :start_next_year | :start_over(_) { result }
  claim if old game == seen and move is :do_for_real | :put_back { result == seen.is_rehearsing() }

  if game != seen { return false }
  match move {
    :eat(knife) => game.eat(knife) catch Refusal(_) { return false }
    :rehearse(knife) => game.rehearse(knife) catch Refusal(_) { return false }
    :lift_out(knife) => game.lift_out(knife) catch Refusal(_) { return false }
    :do_for_real => return game.do_for_real()
    :put_back => return game.put_back()
    :push(index, wanted, grip) => return game.push(index, wanted, grip)
    :undo(earlier) => return game.undo(earlier)
    :hand_back => game.hand_back()
    :start_next_year => game.start_next_year()
    :start_over(recipe) => game = Game(recipe)
  }

  true
}
