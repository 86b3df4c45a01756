import ./plane { point, polar }

fn square(left: F64, top: F64) -> List<Point> {
  [point(0.0, 0.0), point(10.0, 0.0), point(10.0, 10.0), point(0.0, 10.0)].map(
    at => at + point(left, top)
  )
}

expect area(square(3.0, 4.0)) == 100.0
expect perimeter(square(3.0, 4.0)) == 40.0
expect center(square(3.0, 4.0)) == point(8.0, 9.0)
expect distance_to(square(0.0, 0.0), point(5.0, 5.0)) == 0.0
expect distance_to(square(0.0, 0.0), point(13.0, 14.0)) == 5.0

expect way_out(square(8.0, 1.0), square(0.0, 0.0)) == point(2.0, 0.0)
expect way_out(square(1.0, -7.0), square(0.0, 0.0)) == point(0.0, -3.0)
expect way_out(square(10.0, 1.0), square(0.0, 0.0)) is none

test "a line along an edge leaves the polygon whole on one side" {
  top = Line { through: origin, normal: point(0.0, 1.0) }
  expect clip(square(0.0, 0.0), top) == square(0.0, 0.0)
  expect clip(square(0.0, 0.0), top.flipped()).is_empty()
}

test "the two sides of a line add up to the polygon" (x: i8, degrees: i16) {
  line = Line { through: point(F64(x) / 8.0, 5.0), normal: polar(F64(degrees).to_radians()) }
  front = clip(square(0.0, 0.0), line)
  expect (area(front) + area(clip(square(0.0, 0.0), line.flipped()))).is_near(100.0, 1e-6)
  expect front.all(corner => line.height_of(corner) > -1e-6)
}

test "the hull of two squares side by side has four corners" {
  both = hull(square(0.0, 0.0) + square(10.0, 1e-12))
  expect both.size == 4 and area(both).is_near(200.0, 1e-6)
}

test "a hull holds all of its points, and has no other corners" (pairs: List<(i8, i8)>) {
  points = square(0.0, 0.0) + pairs.map(((x, y)) => point(F64(x), F64(y)))
  around = hull(points)
  expect points.all(at => contains(around, at))
  expect around.all(corner => points.has(corner))
}
