import math { pi }
import ./cake { Cake }
import ./flaw { worst }
import ./helpers { strip_and_slide, upright_strip, worst_size }
import ./piece { divide }
import ./plane { Line, origin, point, polar, slide, turn_about }

fn largest(cake: Cake) -> Int { worst_size(find(cake.pieces())) }

expect find(Cake().pieces()).is_empty()

test "two halves that are pushed together have no notch" {
  expect find(strip_and_slide(0.0, 20, -20.0, 0.0).pieces()).is_empty()
}

test "a hairline seam that meets the rim at a sharp angle is no notch" {
  sides = divide(Cake().pieces(), Line { through: point(0.0, 98.0), normal: polar(1.556) })
  expect find(sides.front + sides.back).is_empty()
}

test "a gap measures its width" {
  expect largest(strip_and_slide(0.0, 20, 0.0, 0.0)) == 200
  expect largest(strip_and_slide(0.0, 20, -16.5, 0.0)) == 35
}

test "a step in the outline measures its height, and is found at the rim" {
  found = worst(find(strip_and_slide(0.0, 20, -20.0, 7.0).pieces())) else panic("no notch")
  expect found.tenths == 70 and found.at.y.abs() > 99.0
}

test "with both a gap and a step, the notch is the distance between the corners" (
  gap: u8,
  rise: u8,
) {
  (across, down) = (F64(gap % 16), F64(rise % 16))
  size = largest(strip_and_slide(0.0, 20, across - 20.0, down))
  expect (F64(size) / 10.0).is_near(across.hypot(down), 0.1)
}

// The chords at x = 40 and x = 60 reach 91.65 and 80 from the middle.
test "an off-center strip leaves a step at each end" {
  expect 115 <= largest(strip_and_slide(50.0, 20, -20.0, 0.0)) <= 117
}

test "a slice off the edge leaves a bare face, although the outline has no dent" {
  found = worst(find(Cake().cut(upright_strip(100.0, 20)).rest.pieces())) else panic("no notch")
  expect found.tenths == 300 and distance(found.at, point(90.0, 0.0)) < 0.1
}

test "a bare face isn't covered by the pieces alongside it" {
  var cake = Cake().cut(upright_strip(0.0, 3).moved(turn_about(origin, pi / 2.0))).rest
  cake.move(0, slide(point(0.0, -3.0)))
  expect largest(cake.matured().cut(upright_strip(100.0, 20)).rest) == 300
}

test "two neat cakes side by side don't pass for one" {
  lens = strip_and_slide(0.0, 30, -30.0, 0.0).pieces()
  both = lens + lens.map(it => it.moved(slide(point(171.0, 0.0))))
  expect find(lens).is_empty() and worst_size(find(both)) == 300
}

// The chord at x = 99.5 is 20 mm long, and a little less on a cake that has corners.
test "a thin slice off the edge is a bare face, and counts for its length" {
  expect 195 <= largest(Cake().cut(upright_strip(109.5, 20)).rest) <= 200
}
