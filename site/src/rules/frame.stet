// The square of the table that the picture shows.
import ./plane { Point, origin }
import ./tabletop { table_reach }

// It reaches `reach` millimeters each way from its middle.
pub data Frame { middle: Point, reach: F64 }

pub const whole_table = Frame { middle: origin, reach: table_reach }

pub fn close_on(middle: Point) -> Frame { Frame { middle, reach: table_reach / 2.0 } }

// The place that's at this spot of the picture, from (0, 0) at its top left to (1, 1).
pub fn Frame.place_at(self, spot: Point) -> Point { @middle + (spot * 2.0 - 1.0) * @reach }

pub fn Frame.spot_of(self, at: Point) -> Point { ((at - @middle) / @reach + 1.0) / 2.0 }

// The millimeters that are as long on the screen as one is in the view of the whole table.
pub fn Frame.scale(self) -> F64 { @reach / table_reach }

// Whether something at this place is in the picture, if it keeps this radius on the screen.
pub fn Frame.shows(self, at: Point, radius: F64) -> Bool {
  (at - @middle).max_abs_component() < @reach + radius * @scale()
}

// The close view is 140 mm across and centered where it was asked to be, and the whole table
// is 280.
pub proof fn has_its_size(middle: Point, spot: Point) {
  require middle.x.abs() <= 140.0, middle.y.abs() <= 140.0
  require 0.0 <= spot.x <= 1.0, 0.0 <= spot.y <= 1.0

  claim is_near(close_on(middle).place_at(spot), middle + (spot - 0.5) * 140.0)
  claim is_near(whole_table.place_at(spot), (spot - 0.5) * 280.0)
}

spec fn is_near(a: Point, b: Point) -> Bool {
  (a.x - b.x).abs() <= 1e-9 and (a.y - b.y).abs() <= 1e-9
}
