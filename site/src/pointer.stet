// Turns presses and drags on the canvas into moves of the knife, or of a chunk.
import ./aim
import ./closer
import ./mend
import ./picture/guides { disc_radius }
import ./picture/still_life { drop }
import ./play
import ./rules/frame { Frame }
import ./rules/knife { Knife }
import ./rules/plane { Point, Segment, angle_between, distance, point, slide, turn_about }
import ./rules/tabletop { part_within_reach }

// How near a press has to be to a handle, the knob or a chunk's top, in millimeters of the whole
// table. It's the same on the screen in the close view.
const slack = 12.0

// On the whole table, the slack from a chunk's top reaches this many millimeters past the foot of
// its side. Close up it would stop short of the foot, so those millimeters are allowed there too.
const slack_at_foot = slack - drop.y

type Hold = new_stroke | knife_from | knife_to | whole_knife | chunk(index: Int) | knob

// `knife` is as it was at the press, so that an interrupted drag can restore it.
data Drag { pointer: Int, hold: Hold, start: Point, knife: Knife, frame: Frame }

var drag: Drag? = none
var hover: Hold? = none

pub live is_dragging = @drag is not none

// What the picture shows. A second finger or another tab can switch views in the middle of a drag,
// which has to wait, or whatever is held would jump.
pub live frame = @drag?.frame else closer.frame

table cursor_for(hold: Hold?, is_dragging: Bool) -> Literal {
  none              | _     => "default"
  some(:new_stroke) | _     => "crosshair"
  _                 | true  => "grabbing"
  _                 | false => "grab"
}

pub live cursor = cursor_for(@drag?.hold else @hover, @is_dragging)

// A key, a second finger or another tab can change what a drag was about.
task end_stale_drag {
  restart on play.game, aim.is_cutting

  cancel()
}

fn position(event: PointerEvent) -> Point {
  @frame.place_at(point(event.x / event.width, event.y / event.height))
}

fn hold_at(at: Point) -> Hold? {
  if aim.is_cutting { return hold_on_knife(at) }
  if play.game.is_mending() { hold_on_cake(at) } else { none }
}

fn hold_on_cake(at: Point) -> Hold? {
  // What's drawn under the press comes first. That's the knob, then a chunk's top, then its side.
  if is_within(disc_radius, at, mend.knob) { return :knob }
  if mend.cake.chunk_seen_at(at, drop) is some(index) { return :chunk(index) }

  // On the bare plate, it's whatever is near, in the same order.
  if is_within(slack, at, mend.knob) { return :knob }
  if mend.cake.chunk_near(at, slack * @frame.scale()) is some(index) { return :chunk(index) }
  :chunk(try mend.cake.chunk_near(at - drop, slack_at_foot))
}

fn hold_on_knife(at: Point) -> Hold {
  knife = aim.knife
  if is_within(slack, at, knife.to) { return :knife_to }
  if is_within(slack, at, knife.from) { return :knife_from }
  off_line = Segment { from: knife.from, to: knife.to }.distance_to(at)
  band = max(F64(knife.width), slack * @frame.scale())
  if off_line < band / 2.0 { :whole_knife } else { :new_stroke }
}

// The reach keeps its size on the screen. What's outside the picture can't be taken hold of.
fn is_within(reach: F64, at: Point, target: Point) -> Bool {
  @frame.shows(target, disc_radius) and distance(at, target) < reach * @frame.scale()
}

pub fn press(event: PointerEvent) {
  if @drag is not none or event.button != 0 { return }
  start = position(event)
  hold = hold_at(start) else return
  if hold is :chunk(index) { mend.choose(index) }
  @drag = Drag { pointer: event.id, hold, start, knife: aim.knife, frame: @frame }
}

pub fn move(event: PointerEvent) {
  if @drag is some(drag) {
    if drag.pointer == event.id { follow(drag, position(event)) }
  } else {
    @hover = hold_at(position(event))
  }
}

fn follow(drag: Drag, at: Point) {
  (from, to, shift) = (drag.knife.from, drag.knife.to, at - drag.start)
  match drag.hold {
    :new_stroke => draw_stroke(Segment { from: drag.start, to: at })
    :knife_from => aim.place(from + shift, to)
    :knife_to => aim.place(from, to + shift)
    :whole_knife => aim.carry(drag.knife, shift)
    :chunk(_) => mend.hold(slide(shift))
    :knob => {
      mend.hold(turn_about(mend.pivot, angle_between(drag.start - mend.pivot, at - mend.pivot)))
    }
  }
}

// A drag can go where a handle can't. Pulling the handle straight back from there would swing the
// knife off the line that was drawn.
fn draw_stroke(drawn: Segment) {
  stroke = part_within_reach(drawn) else return
  aim.place(stroke.from, stroke.to)
}

pub fn release(event: PointerEvent) {
  if @drag?.pointer != event.id { return }
  @drag = none
  mend.let_go()
}

pub fn cancel() {
  ended = @drag.take() else return
  aim.place(ended.knife.from, ended.knife.to)
  mend.cancel_drag()
}
