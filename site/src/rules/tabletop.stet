// The table's size, and the places on it that the player can reach.
import ./plane { Point, Segment, point }
import ./polygon

// The table is a square that reaches this far each way from the middle of the plate.
pub const table_reach = 140.0

// A handle of the knife, or the knob, is wholly on the table if its middle is within this.
const inner_reach = table_reach - 8.0

// The nearest place where a handle or the knob can be.
pub fn within_reach(at: Point) -> Point { at.map(it => it.clamp(-inner_reach, inner_reach)) }

// The part of a stroke where the handles can be, if there is one. It's on the same line.
pub fn part_within_reach(stroke: Segment) -> Segment? {
  square = [point(-1.0, -1.0), point(1.0, -1.0), point(1.0, 1.0), point(-1.0, 1.0)]
  polygon.part_inside(square.map(corner => corner * inner_reach), stroke)
}
