// The game that's being played. Pushes can be undone, and nothing else can.
import extra/undo { History }
import ./rules/fitting { Grip }
import ./rules/game { Game, Recipe }
import ./rules/knife { Knife }
import ./rules/plane { Motion }

// Everyone's first cake is this one, on which the knife starts in a forgiving place.
const family_recipe = 10

pub var game = Game(family_recipe)

var pushes = History<Game>.new(max_steps: 200)
pub live can_undo = @pushes.can_undo()

pub fn eat(knife: Knife) {
  @game.eat(knife)
  @pushes.clear()
}

pub fn push(index: Int, wanted: Motion, grip: Grip) {
  @pushes.change(edit @game, it => { it.push(index, wanted, grip) })
}

pub fn undo_push() { @pushes.undo(edit @game) }

pub fn hand_back() {
  @game.hand_back()
  @pushes.clear()
}

pub fn start_next_year() { @game.start_next_year() }

pub fn start_over(recipe: Recipe) {
  @game = Game(recipe)
  @pushes.clear()
}
