// The neighbor's visit. Her verdict is settled at once, and kept back while she looks the cake
// over.
import ./aim
import ./mend
import ./play
import ./readings
import ./rules/flaw { Flaw, Kind }
import ./rules/game { Game, Recipe }
import ./rules/plane { Point, point }
import ./sounds
import ./tween { tween }

const glide = 450ms
const stare = 350ms

pub type Phase = carving | inspecting | passed | won | caught(Flaw)

var before_verdict: Game? = none
var lens = point(0.0, 0.0)

// The game as far as the player has been told.
pub live game = @before_verdict else play.game

pub live phase: Phase = match play.game.stage {
  :carving => :carving
  _ if @before_verdict is not none => :inspecting
  :caught(flaw) => :caught(flaw)
  :passed => if play.game.is_won() { :won } else { :passed }
}

// Where her magnifying glass is, if it's out.
pub live glass: Point? = match @phase {
  :inspecting => @lens
  :caught(flaw) => flaw.at
  else => none
}

pub action hand_back() {
  skip if running

  if not play.game.can_hand_back() { return }

  // A key or a second finger can hand the cake back in the middle of a drag.
  shown = mend.shown
  mend.let_go()
  if not play.hand_back(shown) { return }
  @before_verdict = shown
  @lens = point(95.0, 70.0)
  for stop in stops() {
    await glide_to(stop)
    await sleep(stare)
  }

  @before_verdict = none
  match play.game.stage {
    :passed => sounds.make(:fanfare)
    :caught(_) => sounds.make(:gasp)
    :carving => return  // Another tab has moved on.
  }
}

// She looks at the middle, and then at the worst flaw of each kind, with the very worst last.
fn stops() -> List<Point> {
  closest_calls = Kind.all.filter_map(kind => readings.worst_of(kind)).sorted_by(it => it.tenths)
  [play.game.cake.center()] + closest_calls.map(it => it.at)
}

fn glide_to(target: Point) {
  from = @lens
  await tween(glide, part => @lens = from.mix(target, part * part * (3.0 - 2.0 * part)))
}

pub fn next_year() {
  if @phase != :passed { return }
  play.start_next_year()
  aim.reset()
}

pub fn start_over(recipe: Recipe) {
  hand_back.stop()
  @before_verdict = none
  play.start_over(recipe)
  aim.reset()
}

// Picks any recipe but the one that's on the plate.
pub fn bake_another() {
  start_over((play.game.recipe + Random.below(9998)) % 9999 + 1)
}
