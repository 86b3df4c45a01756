// Which chunk is chosen, and where it's being held.
import ./play
import ./rules/fitting { settle }
import ./rules/game { Game }
import ./rules/plane { Motion, Point, point, slide, turn_about }
import ./rules/polygon
import ./rules/tabletop { within_reach }

var choice = 0
pub live chosen = @choice % play.game.on_table().chunks.size

// Where a drag wants the chosen chunk. The game itself changes only when it's let go.
var held: Motion? = none

// The game as it's seen, which includes a drag that's under way.
pub live shown = with_drag(@held)
pub live cake = @shown.on_table()

live resting_hull = play.game.on_table().chunks[@chosen].hull()
pub live pivot = polygon.center(@resting_hull)
pub live knob = within_reach((@held else Motion {}).apply(resting_knob()))

fn with_drag(wanted: Motion?) -> Game {
  var game = copy play.game
  if wanted is some(motion) { game.push(@chosen, motion, :hand) }
  game
}

// The knob sticks out on the side that's away from the rest of the cake.
fn resting_knob() -> Point {
  outward = (@pivot - play.game.on_table().center()).normalize() else point(1.0, 0.0)
  extent = @resting_hull.map(corner => (corner - @pivot).dot(outward)).max() else 0.0
  @pivot + outward * (extent + 17.0)
}

pub fn choose(index: Int) { @choice = index }

// Where there's no room, the chunk waits at the last place that had some.
pub fn hold(wanted: Motion) {
  if settle(play.game.on_table(), @chosen, wanted, :hand) is not none { @held = wanted }
}

pub fn let_go() {
  if @held.take() is some(wanted) { play.push(@chosen, wanted, :hand) }
}

pub fn cancel_drag() { @held = none }

pub fn nudge(shift: Point) { play.push(@chosen, slide(shift), :key) }

pub fn turn(degrees: F64) {
  play.push(@chosen, turn_about(@pivot, degrees.to_radians()), :key)
}
