import math { pi }
import random
import ./helpers { Stroke, painted_at, upright_strip }
import ./plane { point, polar, slide, turn_about }

fn weights(cake: Cake) -> List<Int> { cake.chunks.map(chunk => weigh(chunk.pieces)) }

// By calculus, the part of the cake beyond x = 10 weighs 872.9 g, and that beyond 30 weighs 623.8
// g.
test "a strip weighs its share of the cake" {
  expect weights(Cake().cut(upright_strip(0.0, 20)).rest) == [873, 873]
  off_center = Cake().cut(upright_strip(20.0, 20))
  expect weights(off_center.rest) == [624, 1127]
  expect weigh(off_center.portion) == 249 and off_center.rest.eaten == 249
}

// The wedge is 11.42 degrees wide, which is 63.4 g of 2,000.
test "a wedge from the middle leaves two chunks, since the knife goes on behind its tip" {
  wedge = Knife { shape: :wedge, from: point(0.0, 0.0), to: point(0.0, 5.0), width: 20 }
  expect wedge.wedge_degrees().is_near(11.42, 0.01)
  cut = Cake().cut(wedge)
  expect weights(cut.rest) == [1000, 937] and cut.rest.eaten == 63
  expect cut.portion.all(it => it.outline().all(corner => corner.y > -1e-6))
}

test "a knife that misses takes nothing" {
  cut = Cake().cut(upright_strip(120.0, 30))
  expect cut.portion.is_empty() and cut.rest == Cake()
}

test "the knife cuts a chunk where it lies, and not where it was baked" {
  var cake = Cake()
  cake.move(0, slide(point(30.0, 0.0)))
  expect weights(cake.cut(upright_strip(30.0, 20)).rest) == [873, 873]
}

test "a shaving that's too thin to stand is eaten as crumbs" {
  once = Cake().cut(upright_strip(0.0, 20)).rest
  expect once.cut(upright_strip(15.2, 10)).rest.chunks.size == 2
  expect once.cut(upright_strip(16.0, 10)).rest.chunks.size == 3
}

test "only the knife's edges count as cut" {
  expect whole_cake().cut_edges().is_empty()
  expect Cake().cut(upright_strip(80.0, 20)).rest.pieces().map(it => it.cut_edges().size) == [1, 1]
}

test "a chunk can be picked from a little way off" {
  cake = Cake().cut(upright_strip(0.0, 20)).rest
  expect cake.chunk_near(point(50.0, 0.0), 5.0) == 0
  expect cake.chunk_near(point(-7.0, 0.0), 5.0) == 1
  expect cake.chunk_near(point(0.0, 0.0), 5.0) is none
}

// The cuts are close and nearly parallel, which leaves thin slices that hide each other's sides.
test "the chunk that's seen at a point is the one that's drawn there" (seed: u32) {
  var rng = random.new(seed), cake = Cake()
  angle = 7.0 * rng.float()
  for _ in 0..3 {
    turn = turn_about(point(0.0, 0.0), angle + 0.2 * rng.float())
    cake = cake.cut(upright_strip(24.0 * rng.float() - 12.0, 3).moved(turn)).rest
  }

  for _ in 0..20 {
    at = polar(angle).perpendicular() * (220.0 * rng.float() - 110.0)
      + polar(7.0 * rng.float(), 20.0 * rng.float())
    expect cake.chunk_seen_at(at, point(0.0, 9.0)) == painted_at(cake, at)
  }
}

// Where the cake that lies at this point was when it was baked, if there's any.
fn baked_at(pieces: [Piece], at: Point) -> Point? {
  part = try pieces.first_where(it => polygon.contains(it.outline(), at))
  part.place.inverse().apply(at)
}

// How far a point is inside the knife's portion, worked out without its blades.
fn depth_in(knife: Knife, at: Point) -> F64 {
  along = (knife.to - knife.from).normalize_or_zero()
  (ahead, aside) = ((at - knife.from).dot(along), (at - knife.from).cross(along).abs())
  F64(knife.width) / 2.0 * (if knife.shape == :strip { 1.0 } else { ahead / 100.0 }) - aside
}

test "a cut takes what's under the knife, and moves nothing" (stroke: Stroke) {
  var cake = Cake().cut(upright_strip(10.0, 8)).rest
  cake.move(0, turn_about(point(14.0, -99.0), -0.2))
  cut = cake.cut(stroke.knife())

  // Crumbs go with the portion, even from the cut behind a wedge's tip.
  solid_portion = cut.portion.filter(it => not it.is_crumb())
  for i in 0..400 {
    // A point right on a blade is on both of its sides, so the grid avoids round numbers.
    at = point(F64(i % 20), F64(i / 20)) * 3.6 * pi - point(107.7, 106.9)
    was = baked_at(cake.pieces(), at)
    (kept, taken) = (baked_at(cut.rest.pieces(), at), baked_at(cut.portion, at))
    expect (kept, taken) == (was, none) or (kept, taken) == (none, was)
    if depth_in(stroke.knife(), at) > 0.001 { expect kept is none }
    if depth_in(stroke.knife(), at) < -0.001 { expect baked_at(solid_portion, at) is none }
  }
}

// What a piece would weigh if grams could be split.
fn exact_grams(part: Piece) -> F64 {
  2000.0 * polygon.area(part.shape) / polygon.area(whole_cake().shape)
}

test "the rounding of one cut after another doesn't pile up in a piece" {
  var cake = Cake()
  for stroke in [
    Stroke { shape: :wedge, x: 1, y: 1, degrees: 3, width: 4 },
    Stroke { shape: :wedge, x: 0, y: 0, degrees: 5, width: 30 },
    Stroke { shape: :wedge, x: 1, y: 3, degrees: 4, width: 3 },
    Stroke { shape: :wedge, x: 0, y: 4, degrees: 1, width: 5 },
  ] {
    cake = cake.cut(stroke.knife()).rest.matured()
  }

  for part in cake.pieces() { expect F64(part.grams).is_near(exact_grams(part), 1.0) }
}

test "after any cuts, each piece is within a gram of what its size says" (strokes: List<Stroke>) {
  var cake = Cake(), eaten_area = 0.0
  for stroke in strokes[..min(strokes.size, 20)] {
    cut = cake.cut(stroke.knife())
    eaten_area += cut.portion.sum(it => polygon.area(it.shape))
    cake = cut.rest.matured()
  }

  left_area = cake.pieces().sum(it => polygon.area(it.shape))
  expect (left_area + eaten_area).is_near(polygon.area(whole_cake().shape), 0.001)
  for part in cake.pieces() { expect F64(part.grams).is_near(exact_grams(part), 1.0) }
}
