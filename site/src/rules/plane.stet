// Points, lines and rigid motions. Lengths are in millimeters, and y points down the screen.
import json { Json }
import vectors { Vec2 }

pub type Point = Vec2<F64>

pub const origin = point(0.0, 0.0)

pub fn point(x: F64, y: F64) -> Point { Vec2 { x, y } }

// The point at this angle, in radians clockwise from the right, and this far from the origin.
pub fn polar(angle: F64, radius: F64 = 1.0) -> Point { point(angle.cos(), angle.sin()) * radius }

pub fn distance(a: Point, b: Point) -> F64 { (a - b).length() }

// How far clockwise the direction `from` has to turn to face the same way as `to`.
pub fn angle_between(from: Point, to: Point) -> F64 { from.cross(to).atan2(from.dot(to)) }

// An endless line, whose front is the side that its unit `normal` points to.
pub data Line { through: Point, normal: Point }

// How far in front of the line a point is. It's negative behind the line.
pub fn Line.height_of(self, at: Point) -> F64 { (at - @through).dot(@normal) }

pub fn Line.nearest_to(self, at: Point) -> Point { at - @normal * @height_of(at) }

pub fn Line.flipped(self) -> Line { Line { through: @through, normal: -@normal } }

pub fn Line.advanced(self, by: F64) -> Line {
  Line { through: @through + @normal * by, normal: @normal }
}

pub data Segment { from: Point, to: Point }

pub fn Segment.length(self) -> F64 { distance(@from, @to) }
pub fn Segment.middle(self) -> Point { @from.mix(@to, 0.5) }
pub fn Segment.direction(self) -> Point { (@to - @from).normalize_or_zero() }

// The segment's line. For an edge of a clockwise polygon, its front is the outside.
pub fn Segment.line(self) -> Line {
  Line { through: @from, normal: -@direction().perpendicular() }
}

pub fn Segment.nearest_to(self, at: Point) -> Point {
  span = @to - @from
  if span.length_squared() == 0.0 { return @from }
  @from.mix(@to, ((at - @from).dot(span) / span.length_squared()).clamp(0.0, 1.0))
}

pub fn Segment.distance_to(self, at: Point) -> F64 { distance(at, @nearest_to(at)) }

// Where the segment passes from one side of the line to the other, if it does.
pub fn Segment.crossing(self, line: Line) -> Point? {
  (start, end) = (line.height_of(@from), line.height_of(@to))
  if (start > 0.0) == (end > 0.0) { return none }
  @from.mix(@to, start / (start - end))
}

// How near the two segments come to each other.
pub fn Segment.gap_to(self, other: Segment) -> F64 {
  var gap = min(@distance_to(other.from), @distance_to(other.to))
  for at in [@from, @to, @crossing(other.line()) else @from] {
    gap = min(gap, other.distance_to(at))
  }

  gap
}

// Evenly spaced points, at most `step` apart, that include both ends.
pub fn Segment.samples(self, step: F64) -> List<Point> {
  count = (@length() / step).ceil().to_int_clamped(1, 1000)
  List.filled_by(count + 1, i => @from.mix(@to, F64(i) / F64(count)))
}

// A turn about the origin and then a shift. `turn` holds the angle's cosine and sine.
pub data Motion { turn: Point = point(1.0, 0.0), shift: Point = origin }
pub Motion is Json

pub fn slide(shift: Point) -> Motion { Motion { shift } }

pub fn turn_about(pivot: Point, angle: F64) -> Motion {
  turn = polar(angle)
  Motion { turn, shift: pivot - pivot.rotate(turn) }
}

pub fn Motion.apply(self, at: Point) -> Point { at.rotate(@turn) + @shift }

pub fn Motion.apply_to_line(self, line: Line) -> Line {
  Line { through: @apply(line.through), normal: line.normal.rotate(@turn) }
}

pub fn Motion.apply_to_segment(self, segment: Segment) -> Segment {
  Segment { from: @apply(segment.from), to: @apply(segment.to) }
}

// Whether a turn stretches what it turns by no more than about this fraction.
spec fn is_rigid(turn: Point, error: F64) -> Bool {
  turn.x.abs() <= 2.0
    and turn.y.abs() <= 2.0
    and (turn.x * turn.x + turn.y * turn.y - 1.0).abs() <= error
}

// The turn is normalized so that rounding can't stretch a piece over thousands of moves.
pub fn Motion.then(self, next: Motion) -> Motion {
  claim if is_rigid(@turn, 0.01) and is_rigid(next.turn, 0.01) { is_rigid(result.turn, 1e-12) }

  Motion { turn: @turn.rotate(next.turn).normalize_or_zero(), shift: next.apply(@shift) }
}

pub fn Motion.inverse(self) -> Motion {
  turn = point(@turn.x, -@turn.y)
  Motion { turn, shift: -@shift.rotate(turn) }
}
