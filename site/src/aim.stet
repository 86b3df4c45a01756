// Where the knife is held, and what it would take from there.
import ./picture/mouthful { Mouthful }
import ./play
import ./rules/cake { Cake }
import ./rules/knife { Knife, Shape, narrowest, widest }
import ./rules/piece { weigh }
import ./rules/plane { Point, Segment, distance, point, turn_about }
import ./rules/tabletop { within_reach }
import ./sounds
import ./tween { tween }

// The handles stay this far apart, so that they always give a direction. The arrows can leave them
// exactly 10 mm apart, and rounding mustn't then stop the knife from moving.
const shortest_stroke = 9.5

pub var knife = upright_on(play.game.on_table())

var wants_seconds = false

// The portion that has just been taken, for as long as it's being chewed.
pub var mouthful: Mouthful? = none

// A year begins with the knife. After a portion, it's put down until it's asked for again.
pub live is_cutting = play.game.can_eat() and (@wants_seconds or not play.game.is_mending())

pub live portion = play.game.on_table().cut(@knife).portion
pub live grams = weigh(@portion)
pub live refusal = play.game.refusal(@grams)

pub live can_rehearse = @is_cutting
  and @refusal is none
  and not play.game.is_rehearsing()
  and play.game.rehearsals_left > 0

fn upright_on(cake: Cake) -> Knife {
  middle = cake.center()
  Knife {
    shape: :strip,
    from: within_reach(middle - point(0.0, 110.0)),
    to: within_reach(middle + point(0.0, 120.0)),
    width: 10,
  }
}

pub fn choose(shape: Shape) {
  @knife.shape = shape
  @wants_seconds = play.game.is_mending()
}

pub fn put_down() { @wants_seconds = false }

pub fn take_up(earlier: Knife) {
  @knife = earlier
  choose(earlier.shape)
}

pub fn reset() {
  @knife = upright_on(play.game.cake)
  put_down()
}

pub fn set_width(width: Int) { @knife.width = width.clamp(narrowest, widest) }

pub fn place(from: Point, to: Point) {
  (start, end) = (within_reach(from), within_reach(to))
  if distance(start, end) >= shortest_stroke { @knife = Knife { ..@knife, from: start, to: end } }
}

pub fn carry(start: Knife, shift: Point) {
  moved = start.carried(shift)
  place(moved.from, moved.to)
}

pub fn turn(degrees: F64) {
  middle = Segment { from: @knife.from, to: @knife.to }.middle()
  turned = @knife.moved(turn_about(middle, degrees.to_radians()))
  place(turned.from, turned.to)
}

pub fn eat() {
  bite = Mouthful {
    portion: @portion,
    along: (@knife.to - @knife.from).normalize_or_zero(),
    progress: 0.0,
  }

  if not play.eat(@knife) { return }
  put_down()
  chew(bite)
}

pub fn rehearse() {
  if @can_rehearse and play.rehearse(@knife) { put_down() }
}

pub fn lift_out() {
  if play.lift_out(@knife) { put_down() }
}

action chew(bite: Mouthful) {
  restart if running

  sounds.make(:munch)
  @mouthful = bite
  await tween(900ms, progress => @mouthful = Mouthful { ..bite, progress })
  @mouthful = none
}
