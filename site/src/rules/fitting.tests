import ./champion
import ./helpers { Stroke, upright_strip }
import ./plane { distance, origin, polar }

// Chunk 0 is the right half, and chunk 1 is the left, 20 mm away.
fn halves() -> Cake { Cake().cut(upright_strip(0.0, 20)).rest }

fn is_slide(motion: Motion?, x: F64, y: F64) -> Bool {
  found = motion else return false
  distance(found.shift, point(x, y)) < 1e-6 and found.turn.y.abs() < 1e-9
}

fn pushed(x: F64, y: F64, grip: Grip) -> Motion? { settle(halves(), 0, slide(point(x, y)), grip) }

expect is_slide(pushed(-10.0, 4.0, :hand), -10.0, 4.0)

test "a chunk that's pushed too far stops at the other, and slides along it" {
  expect is_slide(pushed(-45.0, 7.0, :hand), -20.0, 7.0)
}

test "a hand closes the last 3 mm, but a key can leave 1 mm" {
  expect is_slide(pushed(-17.5, 0.0, :hand), -20.0, 0.0)
  expect is_slide(pushed(-16.5, 0.0, :hand), -16.5, 0.0)
  expect is_slide(pushed(-19.0, 0.0, :key), -19.0, 0.0)
}

test "a chunk stops at the edge of the table" {
  expect is_slide(pushed(500.0, 0.0, :hand), 40.0, 0.0)
}

test "a wedge closes flush once it's turned to within a couple of degrees" {
  tip = point(0.0, -100.0)
  var cake = Cake().cut(Knife { shape: :wedge, from: tip, to: origin, width: 20 }).rest
  cake.move(0, settle(cake, 0, turn_about(tip, (10.0).to_radians()), :hand) else panic("no room"))
  pieces_area = cake.pieces().sum(it => polygon.area(it.shape))
  expect polygon.area(cake.matured().chunks[0].hull()).is_near(pieces_area, 30.0)
}

// Keeping the handles 10 mm apart leaves the tip 122 mm each way.
test "a knife at any angle can be carried, in steps, until its tip is anywhere on the table" (
  x: i8,
  y: i8,
  degrees: i16,
) {
  along = polar(F64(degrees).to_radians())
  target = point(F64(x), F64(y)) * (122.0 / 128.0)
  var knife = Knife { shape: :wedge, from: along * -115.0, to: along * 115.0, width: 10 }
  step = (target - knife.from) / 300.0
  for _ in 0..300 { knife = carried(knife, step) }
  expect distance(knife.from, target) < 1e-6
  expect distance(knife.to, within_reach(knife.to)) < 1e-6
  expect (knife.to - knife.from).dot(along) > 10.0 - 1e-6
  expect (knife.to - knife.from).cross(along).abs() < 1e-6
}

data Shove { chunk: u8, x: i8, y: i8, degrees: i8, grip: Grip }

// This clips one polygon by the other, which isn't how `settle` finds an overlap.
fn shared_area(a: [Point], b: [Point]) -> F64 {
  var shared = a.map(it => it)
  for edge in polygon.edges(b) { shared = polygon.clip(shared, edge.line().flipped()) }
  polygon.area(shared)
}

test "no shoving makes pieces overlap or leave the table" (stroke: Stroke, shoves: List<Shove>) {
  expect_apart_after(halves().cut(stroke.knife()).rest, shoves)
}

test "nor does it when the chunks have old seams" (stroke: Stroke, shoves: List<Shove>) {
  expect_apart_after(champion.mended_in(4).cake.cut(stroke.knife()).rest, shoves)
}

fn expect_apart_after(take cake: Cake, shoves: [Shove]) {
  for shove in shoves[..min(shoves.size, 6)] {
    index = Int(shove.chunk) % cake.chunks.size
    turn = turn_about(polygon.center(cake.chunks[index].hull()), F64(shove.degrees).to_radians())
    wanted = turn.then(slide(point(F64(shove.x), F64(shove.y))))
    if settle(cake, index, wanted, shove.grip) is some(motion) { cake.move(index, motion) }
  }

  outlines = cake.pieces().map(it => it.outline())
  for i, outline in outlines {
    expect outline.all(corner => corner.max_abs_component() < 140.001)
    expect outlines[..i].all(other => shared_area(outline, other) < 0.01)
  }
}

fn part_of(from: (F64, F64), to: (F64, F64)) -> List<F64>? {
  part = try part_within_reach(Segment { from: point(from.0, from.1), to: point(to.0, to.1) })
  [part.from.x, part.from.y, part.to.x, part.to.y].map(it => it.round())
}

test "a stroke is cut short at the table's edge, at either end" {
  expect part_of((10.0, 20.0), (-30.0, 40.0)) == some([10.0, 20.0, -30.0, 40.0])
  expect part_of((172.0, -40.0), (92.0, 0.0)) == some([132.0, -20.0, 92.0, 0.0])
  expect part_of((0.0, -92.0), (40.0, -172.0)) == some([0.0, -92.0, 20.0, -132.0])
  expect part_of((150.0, -40.0), (135.0, 40.0)) is none
}

test "what's kept of a stroke is on its line, and is all of it that a handle can reach" (
  a: i8,
  b: i8,
  c: i8,
  d: i8,
) {
  drawn = Segment { from: point(F64(a), F64(b)) * 1.7, to: point(F64(c), F64(d)) * 1.7 }
  reachable = drawn.samples(5.0).filter(at => at.max_abs_component() < 131.999)
  kept = part_within_reach(drawn) else {
    expect reachable.is_empty()
    return
  }

  expect reachable.all(at => kept.distance_to(at) < 1e-6)
  expect (kept.to - kept.from).dot(drawn.to - drawn.from) >= -1e-6
  for end in [kept.from, kept.to] {
    expect drawn.distance_to(end) < 1e-6 and end.max_abs_component() < 132.000001
  }
}
