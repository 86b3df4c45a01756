// The game that's being played, which is saved at every change. Only pushes can be undone.
import storage
import extra/undo { History }
import ./rules/fitting { Grip }
import ./rules/game { Game, Recipe }
import ./rules/knife { Knife }
import ./rules/plane { Motion }

// Everyone's first cake is this one, on which the knife starts in a forgiving place.
const family_recipe = 10

var pushes = History<Game>.new(max_steps: 200)
pub live can_undo = @pushes.can_undo()

// Once another tab has changed the game, this one's pushes aren't the latest.
live saved = storage.slot("game", Game(family_recipe), on.outside_change: @pushes.clear())
pub live game = @saved.value

// The best score of any earlier game.
live record = storage.slot("best", 0)
pub live earlier_best = @record.value

pub fn eat(knife: Knife) {
  @saved.change(it => it.eat(knife))
  @pushes.clear()
}

pub fn push(index: Int, wanted: Motion, grip: Grip) {
  before = @game
  if @saved.change(it => it.push(index, wanted, grip)) { @pushes.record(before) }
}

pub fn undo_push() {
  var earlier = copy @game
  if @pushes.undo(edit earlier) { _ = @saved.change(it => it.undo(earlier)) }
}

pub fn hand_back() {
  @saved.change(it => it.hand_back())
  @pushes.clear()
}

pub fn start_next_year() { @saved.change(it => it.start_next_year()) }

pub fn start_over(recipe: Recipe) {
  @record.set(max(@earlier_best, @game.score()))
  @saved.set(Game(recipe))
  @pushes.clear()
}
