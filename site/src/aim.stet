// Where the knife is held, and what it would take from there.
import ./play
import ./rules/cake { Cake }
import ./rules/game { Refusal }
import ./rules/knife { Knife, Shape, narrowest, widest }
import ./rules/piece { weigh }
import ./rules/plane { Point, distance, point }

// The knife's handles stay this close to the middle of the plate, where they can be reached.
const handle_reach = 130.0

// The handles stay this far apart, so that they always give a direction.
const shortest_stroke = 10.0

pub var knife = upright_on(play.game.cake)

var wants_seconds = false

// A year begins with the knife. After a portion, it's put down until it's asked for again.
pub live is_cutting = play.game.can_eat() and (@wants_seconds or not play.game.is_mending())

pub live portion = play.game.cake.cut(@knife).portion
pub live grams = weigh(@portion)
pub live refusal = play.game.refusal(@grams)

fn upright_on(cake: Cake) -> Knife {
  middle = cake.center()
  Knife {
    shape: :strip,
    from: within_reach(middle - point(0.0, 110.0)),
    to: within_reach(middle + point(0.0, 120.0)),
    width: 10,
  }
}

fn within_reach(at: Point) -> Point { at * min(1.0, handle_reach / max(at.length(), 1.0)) }

pub fn choose(shape: Shape) {
  @knife.shape = shape
  @wants_seconds = play.game.is_mending()
}

pub fn put_down() { @wants_seconds = false }

pub fn reset() {
  @knife = upright_on(play.game.cake)
  put_down()
}

pub fn set_width(width: Int) { @knife.width = width.clamp(narrowest, widest) }

pub fn place(from: Point, to: Point) {
  (start, end) = (within_reach(from), within_reach(to))
  if distance(start, end) >= shortest_stroke { @knife = Knife { ..@knife, from: start, to: end } }
}

pub fn eat() {
  play.eat(@knife) catch Refusal(_) { return }
  put_down()
}
