// The square of the table that the picture shows.
import ./fitting { table_reach }
import ./plane { Point, origin }

// It reaches `reach` millimeters each way from its middle.
pub data Frame { middle: Point, reach: F64 }

pub const whole_table = Frame { middle: origin, reach: table_reach }

pub fn close_on(middle: Point) -> Frame { Frame { middle, reach: table_reach / 2.0 } }

// The place that's at this spot of the picture, from (0, 0) at its top left to (1, 1).
pub fn Frame.place_at(self, spot: Point) -> Point { @middle + (spot * 2.0 - 1.0) * @reach }
