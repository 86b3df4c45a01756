// Whether the picture shows the whole table or a close view, and where that's centered.
import storage
import ./mend
import ./play
import ./rules/frame { close_on, whole_table }
import ./rules/game { Game }

live setting = storage.slot("closer", false, on.outside_change: center())
pub live is_on = @setting.value

var middle = mend.cake.center()

// Once the cake is handed back, the flaw that she points to has to be in sight, wherever it is.
live is_close = @is_on and play.game.stage == :carving

pub live frame = if @is_close { close_on(@middle) } else { whole_table }

fn center() { @middle = mend.cake.center() }

pub fn toggle() {
  // Switching makes no move, and app.stet claims that nothing else changes the game.
  claim play.make never called

  center()
  @setting.set(not @is_on)
}

var last_seen = play.game

// This watches the game and not the buttons, since another tab can start a year or a game too.
task center_each_year {
  restart on play.game

  if not is_same_year(@last_seen, play.game) { center() }
  @last_seen = play.game
}

// A new game can have the same recipe and year as the old one, but it brings back what was eaten.
fn is_same_year(before: Game, after: Game) -> Bool {
  after.recipe == before.recipe
    and after.year() == before.year()
    and after.cake.eaten >= before.cake.eaten
}
