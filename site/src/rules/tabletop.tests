fn part_of(from: (F64, F64), to: (F64, F64)) -> List<F64>? {
  part = try part_within_reach(Segment { from: point(from.0, from.1), to: point(to.0, to.1) })
  [part.from.x, part.from.y, part.to.x, part.to.y].map(it => it.round())
}

test "a stroke is cut short at the table's edge, at either end" {
  expect part_of((10.0, 20.0), (-30.0, 40.0)) == some([10.0, 20.0, -30.0, 40.0])
  expect part_of((172.0, -40.0), (92.0, 0.0)) == some([132.0, -20.0, 92.0, 0.0])
  expect part_of((0.0, -92.0), (40.0, -172.0)) == some([0.0, -92.0, 20.0, -132.0])
  expect part_of((150.0, -40.0), (135.0, 40.0)) is none
}

test "what's kept of a stroke is on its line, and is all of it that a handle can reach" (
  a: i8,
  b: i8,
  c: i8,
  d: i8,
) {
  drawn = Segment { from: point(F64(a), F64(b)) * 1.7, to: point(F64(c), F64(d)) * 1.7 }
  reachable = drawn.samples(5.0).filter(at => at.max_abs_component() < 131.999)
  kept = part_within_reach(drawn) else {
    expect reachable.is_empty()
    return
  }

  expect reachable.all(at => kept.distance_to(at) < 1e-6)
  expect (kept.to - kept.from).dot(drawn.to - drawn.from) >= -1e-6
  for end in [kept.from, kept.to] {
    expect drawn.distance_to(end) < 1e-6 and end.max_abs_component() < 132.000001
  }
}
