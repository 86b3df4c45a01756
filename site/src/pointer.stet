// Turns presses and drags on the canvas into moves of the knife.
import ./aim
import ./rules/fitting { table_reach }
import ./rules/knife { Knife }
import ./rules/plane { Point, Segment, distance, point }

// How near a press has to be to a handle, in millimeters.
const handle_slack = 13.0

type Hold = new_stroke | knife_from | knife_to | whole_knife

// `knife` is as it was at the press, so that an interrupted drag can put it back.
data Drag { pointer: Int, hold: Hold, start: Point, knife: Knife }

var drag: Drag? = none

fn position(event: PointerEvent) -> Point {
  (point(event.x / event.width, event.y / event.height) * 2.0 - 1.0) * table_reach
}

fn hold_on_knife(at: Point) -> Hold {
  knife = aim.knife
  if distance(at, knife.to) < handle_slack { return :knife_to }
  if distance(at, knife.from) < handle_slack { return :knife_from }
  off_line = Segment { from: knife.from, to: knife.to }.distance_to(at)
  if off_line < max(F64(knife.width) / 2.0, 6.0) { :whole_knife } else { :new_stroke }
}

pub fn press(event: PointerEvent) {
  if @drag is not none or event.button != 0 { return }
  start = position(event)
  @drag = Drag { pointer: event.id, hold: hold_on_knife(start), start, knife: aim.knife }
}

pub fn move(event: PointerEvent) {
  held = @drag else return
  if held.pointer != event.id { return }
  at = position(event)
  (from, to, shift) = (held.knife.from, held.knife.to, at - held.start)
  match held.hold {
    :new_stroke => aim.place(held.start, at)
    :knife_from => aim.place(from + shift, to)
    :knife_to => aim.place(from, to + shift)
    :whole_knife => aim.place(from + shift, to + shift)
  }
}

pub fn release(event: PointerEvent) {
  if @drag?.pointer == event.id { @drag = none }
}

pub fn cancel() {
  held = @drag.take() else return
  aim.place(held.knife.from, held.knife.to)
}
