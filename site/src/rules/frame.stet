// The square of the table that the picture shows.
import ./fitting { table_reach }
import ./plane { Point, origin }

// It reaches `reach` millimeters each way from its middle.
pub data Frame { middle: Point, reach: F64 }

pub const whole_table = Frame { middle: origin, reach: table_reach }

pub fn close_on(middle: Point) -> Frame { Frame { middle, reach: table_reach / 2.0 } }

// The place that's at this spot of the picture, from (0, 0) at its top left to (1, 1).
pub fn Frame.place_at(self, spot: Point) -> Point { @middle + (spot * 2.0 - 1.0) * @reach }

// The millimeters that are as long on the screen as one is in the view of the whole table.
pub fn Frame.scale(self) -> F64 { @reach / table_reach }

// Whether something at this place is in the picture, if it keeps this radius on the screen.
pub fn Frame.shows(self, at: Point, radius: F64) -> Bool {
  (at - @middle).max_abs_component() < @reach + radius * @scale()
}
