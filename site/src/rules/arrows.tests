import ./frame { close_on, whole_table }
import ./plane { origin, point }

test "nothing on the table gets an arrow in the view of the whole table" {
  for at in [origin, point(140.0, 0.0), point(-140.000001, 140.000001)] {
    expect arrow_to(whole_table, at, []) is none
  }
}

// The edge is 70 mm from the middle, and an arrow is 4.5 mm inside it.
test "two rings in a line get an arrow each, side by side" {
  frame = close_on(point(10.0, 0.0))
  expect arrow_to(frame, point(10.0, -69.0), []) is none
  first = arrow_to(frame, point(10.0, -100.0), []) else panic("no arrow")
  second = arrow_to(frame, point(10.0, -75.0), [first]) else panic("no arrow")
  expect distance(first, point(10.0, -65.5)) < 1e-6
  expect second.y.is_near(-65.5, 1e-6) and 7.0 <= distance(first, second) < 9.0
}

test "an arrow is at the edge on its ring's side, and clear of the others" (rings: [(i8, i8); 8]) {
  frame = close_on(point(10.0, -5.0))
  var arrows = List<Point>()
  for (x, y) in rings {
    way = point(F64(x), F64(y))
    found = arrow_to(frame, frame.middle + way, arrows)
    expect (found is none) == (way.max_abs_component() <= 70.0)
    at = found else continue
    expect (at - frame.middle).max_abs_component().is_near(65.5, 1e-6)
    expect (at - frame.middle).dot(way) > 0.0 and arrows.all(it => distance(it, at) >= 7.0)
    arrows.push(at)
  }
}
