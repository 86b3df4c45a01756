// Convex polygons, each of which is a list of its corners in clockwise order.
import ./plane { Line, Point, Segment, origin }

// Anything smaller than this is put down to rounding.
const rounding = 1e-7

pub fn edges(corners: [Point]) -> List<Segment> {
  List.filled_by(corners.size, i => Segment {
    from: corners[i],
    to: corners[(i + 1) % corners.size],
  })
}

pub fn area(corners: [Point]) -> F64 { edges(corners).sum(edge => edge.from.cross(edge.to)) / 2.0 }

pub fn perimeter(corners: [Point]) -> F64 { edges(corners).sum(edge => edge.length()) }

// The point that the polygon would balance on.
pub fn center(corners: [Point]) -> Point {
  size = area(corners)
  if size < rounding { return corners.first() else origin }
  var moment = origin
  for edge in edges(corners) { moment += (edge.from + edge.to) * edge.from.cross(edge.to) }
  moment / (6.0 * size)
}

pub fn contains(corners: [Point], at: Point) -> Bool {
  corners.size >= 3
    and edges(corners).all(edge => (edge.to - edge.from).cross(at - edge.from) >= 0.0)
}

// How far a point is from the polygon, which is 0 inside it.
pub fn distance_to(corners: [Point], at: Point) -> F64 {
  if contains(corners, at) { return 0.0 }
  var nearest = F64.infinity()
  for edge in edges(corners) { nearest = min(nearest, edge.distance_to(at)) }
  nearest
}

// The part of the polygon that's in front of the line, which is empty if there's none.
pub fn clip(corners: [Point], line: Line) -> List<Point> {
  if corners.all(corner => line.height_of(corner) <= rounding) { return [] }
  var kept = List<Point>()
  for edge in edges(corners) {
    (start, end) = (line.height_of(edge.from), line.height_of(edge.to))
    if start >= -rounding { kept.push(edge.from) }
    if min(start, end) < -rounding and max(start, end) > rounding {
      kept.push(edge.from.mix(edge.to, start / (start - end)))
    }
  }

  kept
}

// The part of the path that's inside the polygon, if there is one.
pub fn part_inside(corners: [Point], take path: Segment) -> Segment? {
  for edge in edges(corners) {
    if edge.line().height_of(path.from) > 0.0 {
      path.from = try path.crossing(edge.line())
    } else if path.crossing(edge.line()) is some(at) {
      path.to = at
    }
  }

  path
}

// The shape that a ribbon would take if it were pulled tight around the points.
pub fn hull(points: [Point]) -> List<Point> {
  sorted = points.sorted_by(at => (at.x, at.y))
  without_straight_corners(half_hull(sorted) + half_hull(sorted.reversed()))
}

// One side of the hull, without its last corner, which begins the other side.
fn half_hull(sorted: [Point]) -> List<Point> {
  var chain = List<Point>()
  for next in sorted {
    while chain.size >= 2 and bend(chain[chain.size - 2], chain[chain.size - 1], next) <= 0.0 {
      _ = chain.pop()
    }

    chain.push(next)
  }

  _ = chain.pop()
  chain
}

// Rounding leaves corners along a straight cut, and pairs of corners that are all but the same.
fn without_straight_corners(take corners: List<Point>) -> List<Point> {
  for i in reverse 0..corners.size {
    count = corners.size
    shortcut = Segment { from: corners[(i + count - 1) % count], to: corners[(i + 1) % count] }
    if count > 3 and shortcut.distance_to(corners[i]) < rounding { _ = corners.remove(i) }
  }

  corners
}

// This is over 0 if the path from a through b to c turns clockwise.
fn bend(a: Point, b: Point, c: Point) -> F64 { (b - a).cross(c - b) }

// The shortest shift that takes `moving` out of `fixed`, or none if they at most touch.
pub fn way_out(moving: [Point], fixed: [Point]) -> Point? {
  exits = edges(fixed).map(edge => exit_by(edge.line(), moving))
    + edges(moving).map(edge => -exit_by(edge.line(), fixed))
  shortest = try exits.min_by(exit => exit.length_squared())
  if shortest.length() < 100.0 * rounding { return none }
  shortest
}

// The shortest shift that puts all of the polygon in front of the line.
fn exit_by(line: Line, corners: [Point]) -> Point {
  var depth = 0.0
  for corner in corners { depth = max(depth, -line.height_of(corner)) }
  line.normal * depth
}
