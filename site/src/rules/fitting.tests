import ./champion
import ./helpers { Stroke, upright_strip }
import ./knife { Knife }
import ./plane { distance, origin }

// Chunk 0 is the right half, and chunk 1 is the left, 20 mm away.
fn halves() -> Cake { Cake().cut(upright_strip(0.0, 20)).rest }

fn is_slide(motion: Motion?, x: F64, y: F64) -> Bool {
  found = motion else return false
  distance(found.shift, point(x, y)) < 1e-6 and found.turn.y.abs() < 1e-9
}

fn pushed(x: F64, y: F64, grip: Grip) -> Motion? { settle(halves(), 0, slide(point(x, y)), grip) }

expect is_slide(pushed(-10.0, 4.0, :hand), -10.0, 4.0)

test "a chunk that's pushed too far stops at the other, and slides along it" {
  expect is_slide(pushed(-45.0, 7.0, :hand), -20.0, 7.0)
}

test "a hand closes the last 3 mm, but a key can leave 1 mm" {
  expect is_slide(pushed(-17.5, 0.0, :hand), -20.0, 0.0)
  expect is_slide(pushed(-16.5, 0.0, :hand), -16.5, 0.0)
  expect is_slide(pushed(-19.0, 0.0, :key), -19.0, 0.0)
}

test "a chunk stops at the edge of the table" {
  expect is_slide(pushed(500.0, 0.0, :hand), 40.0, 0.0)
}

test "a wedge closes flush once it's turned to within a couple of degrees" {
  tip = point(0.0, -100.0)
  var cake = Cake().cut(Knife { shape: :wedge, from: tip, to: origin, width: 20 }).rest
  cake.move(0, settle(cake, 0, turn_about(tip, (10.0).to_radians()), :hand) else panic("no room"))
  pieces_area = cake.pieces().sum(it => polygon.area(it.shape))
  expect polygon.area(cake.matured().chunks[0].hull()).is_near(pieces_area, 30.0)
}

data Shove { chunk: u8, x: i8, y: i8, degrees: i8, grip: Grip }

// This clips one polygon by the other, which isn't how `settle` finds an overlap.
fn shared_area(a: [Point], b: [Point]) -> F64 {
  var shared = a.map(it => it)
  for edge in polygon.edges(b) { shared = polygon.clip(shared, edge.line().flipped()) }
  polygon.area(shared)
}

test "no shoving makes pieces overlap or leave the table" (stroke: Stroke, shoves: List<Shove>) {
  expect_apart_after(halves().cut(stroke.knife()).rest, shoves)
}

test "nor does it when the chunks have old seams" (stroke: Stroke, shoves: List<Shove>) {
  expect_apart_after(champion.mended_in(4).cake.cut(stroke.knife()).rest, shoves)
}

fn expect_apart_after(take cake: Cake, shoves: [Shove]) {
  for shove in shoves[..min(shoves.size, 6)] {
    index = Int(shove.chunk) % cake.chunks.size
    turn = turn_about(polygon.center(cake.chunks[index].hull()), F64(shove.degrees).to_radians())
    wanted = turn.then(slide(point(F64(shove.x), F64(shove.y))))
    if settle(cake, index, wanted, shove.grip) is some(motion) { cake.move(index, motion) }
  }

  outlines = cake.pieces().map(it => it.outline())
  for i, outline in outlines {
    expect outline.all(corner => corner.max_abs_component() < 140.001)
    expect outlines[..i].all(other => shared_area(outline, other) < 0.01)
  }
}
