import math { pi }

fn is_at(actual: Point, x: F64, y: F64) -> Bool { distance(actual, point(x, y)) < 1e-9 }

const level = Segment { from: point(0.0, 0.0), to: point(10.0, 0.0) }

expect level.distance_to(point(4.0, 3.0)) == 3.0
expect level.distance_to(point(13.0, 4.0)) == 5.0
expect level.line().height_of(point(50.0, -2.0)) == 2.0
expect level.samples(6.0).map(at => at.x) == [0.0, 5.0, 10.0]
expect level.crossing(Line { through: point(4.0, 9.0), normal: polar(0.0) }) == point(4.0, 0.0)
expect level.crossing(Line { through: point(11.0, 0.0), normal: polar(0.0) }) is none

test "motions happen in the order that they're joined" {
  quarter_turn = turn_about(point(1.0, 1.0), pi / 2.0)
  step = slide(point(5.0, 0.0))
  expect is_at(quarter_turn.then(step).apply(point(3.0, 1.0)), 6.0, 3.0)
  expect is_at(step.then(quarter_turn).apply(point(3.0, 1.0)), 1.0, 8.0)
}

test "a motion's inverse undoes it" (x: i8, y: i8, degrees: i16) {
  motion = turn_about(point(7.0, -3.0), F64(degrees).to_radians()).then(slide(point(2.0, 9.0)))
  expect is_at(motion.inverse().apply(motion.apply(point(F64(x), F64(y)))), F64(x), F64(y))
}
