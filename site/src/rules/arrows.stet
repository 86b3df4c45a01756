// Where the arrows go that point to what's outside the picture.
import ./frame { Frame }
import ./plane { Point, distance, polar }

// An arrow's middle is this far inside the picture's edge, and this far from any other arrow's.
// Both are in millimeters of the whole table.
const inset = 9.0
const spacing = 14.0

// An arrow that has no room swings about the picture's middle, by this many radians at a time. That
// takes it 3 to 5 mm along the edge, which is well under the spacing, so it stays near its place.
const swing = 0.02

// This many make just over half a turn, so trying both ways goes all around the edge.
const most_swings = 160

// Where an arrow to this place goes, if the place is outside the picture. That's on the way there,
// or as near along the edge as the `others` leave room for.
pub fn arrow_to(frame: Frame, target: Point, others: [Point]) -> Point? {
  // A flaw can be on the table's very edge, which mustn't count as outside the whole table.
  if frame.shows(target, 0.01) { return none }
  way = target - frame.middle
  for swings in 0..most_swings {
    for side in [1.0, -1.0] {
      at = edge_toward(frame, way.rotate(polar(swing * side * F64(swings))))
      if others.all(it => distance(it, at) >= spacing * frame.scale()) { return at }
    }
  }

  edge_toward(frame, way)
}

fn edge_toward(frame: Frame, way: Point) -> Point {
  frame.middle + way / way.max_abs_component() * (frame.reach - inset * frame.scale())
}
