// The square of the table that the picture shows, and the part of the picture that's on the screen.
import ./plane { Point, distance, origin, polar }
import ./tabletop { table_reach }

// An arrow's middle is this far inside the picture's edge, and this far from any other arrow's.
// Both are in millimeters of the whole table.
const arrow_inset = 9.0
const arrow_spacing = 14.0

// It reaches `reach` millimeters each way from its middle.
pub data Frame { middle: Point, reach: F64 }

pub const whole_table = Frame { middle: origin, reach: table_reach }

pub fn close_on(middle: Point) -> Frame { Frame { middle, reach: table_reach / 2.0 } }

// The place that's at this spot of the picture, from (0, 0) at its top left to (1, 1).
pub fn Frame.place_at(self, spot: Point) -> Point { @middle + (spot * 2.0 - 1.0) * @reach }

pub fn Frame.spot_of(self, at: Point) -> Point { ((at - @middle) / @reach + 1.0) / 2.0 }

// The millimeters that are as long on the screen as one is in the view of the whole table.
pub fn Frame.scale(self) -> F64 { @reach / table_reach }

// Whether something at this place is in the picture, if it keeps this radius on the screen.
pub fn Frame.shows(self, at: Point, radius: F64) -> Bool {
  (at - @middle).max_abs_component() < @reach + radius * @scale()
}

// Where an arrow to this place goes, if the place is outside the picture. That's on the way there,
// or as near along the edge as the `others` leave room for.
pub fn Frame.arrow_to(self, at: Point, others: [Point]) -> Point? {
  // A flaw can be on the table's very edge, which mustn't count as outside the whole table.
  if @shows(at, 0.01) { return none }
  for step in 0..160 {
    for side in [1.0, -1.0] {
      spot = @edge_toward((at - @middle).rotate(polar(0.02 * side * F64(step))))
      if others.all(it => distance(it, spot) >= arrow_spacing * @scale()) { return spot }
    }
  }

  @edge_toward(at - @middle)
}

fn Frame.edge_toward(self, way: Point) -> Point {
  @middle + way / way.max_abs_component() * (@reach - arrow_inset * @scale())
}

// The close view is 140 mm across and centered where it was asked to be, and the whole table
// is 280.
pub proof fn has_its_size(middle: Point, spot: Point) {
  require middle.x.abs() <= 140.0, middle.y.abs() <= 140.0
  require 0.0 <= spot.x <= 1.0, 0.0 <= spot.y <= 1.0

  claim is_near(close_on(middle).place_at(spot), middle + (spot - 0.5) * 140.0)
  claim is_near(whole_table.place_at(spot), (spot - 0.5) * 280.0)
}

spec fn is_near(a: Point, b: Point) -> Bool {
  (a.x - b.x).abs() <= 1e-9 and (a.y - b.y).abs() <= 1e-9
}

// Where to scroll the picture's top to, from `top`, so as to show what's this far `down` it. These
// are all pixels, and `picture` and `screen` are heights.
pub fn top_to_show(down: F64, top: F64, picture: F64, screen: F64) -> F64 {
  spare = screen - picture
  if spare >= 0.0 { top.clamp(0.0, spare) } else { (screen / 2.0 - down).clamp(spare, 0.0) }
}

// All of the picture that's within half a screen of the place is then on the screen. So is the
// whole picture if it fits, and if it already was, it isn't moved.
pub proof fn shows_the_place(down: F64, top: F64, picture: F64, screen: F64, row: F64) {
  require 0.0 <= row <= picture <= 1e6, 0.0 <= screen <= 1e6, top.abs() <= 1e6, down.abs() <= 1e6

  claim if (row - down).abs() <= screen / 2.0 or picture <= screen {
    -0.001 <= top_to_show(down, top, picture, screen) + row <= screen + 0.001
  }

  claim if 0.0 <= top <= screen - picture { top_to_show(down, top, picture, screen) == top }
}
