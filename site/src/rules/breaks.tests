import ./cake { Cake }
import ./helpers { strip_and_slide, upright_strip, with_sliver }
import ./piece { Sides, divide }
import ./plane { point, slide }

// A box of icing, whose top rises 1 in 4 toward the right and whose bottom is level.
const box = Topping {
  loops: [[point(-40.0, -20.0), point(40.0, -40.0), point(40.0, 30.0), point(-40.0, 30.0)]],
  cherries: [],
}

fn icing_sizes(cake: Cake) -> List<Int> { find(cake.pieces(), box).map(it => it.tenths).sorted() }

expect icing_sizes(Cake()).is_empty()

test "a level line closes up, and a sloping one is left with a jog" {
  expect icing_sizes(strip_and_slide(0.0, 20, -20.0, 0.0)) == [50, 50]
}

test "sliding along the seam shares the jog between the lines" {
  expect icing_sizes(strip_and_slide(0.0, 20, -20.0, 2.0)) == [20, 20, 30, 30]
}

test "a line whose other half was eaten has no partner" {
  flaws = find(strip_and_slide(40.0, 20, -20.0, 0.0).pieces(), box)
  expect flaws.map(it => it.tenths) == [300, 300]
  expect flaws.any(it => distance(it.at, point(30.0, -37.5)) < 1e-6)
  expect flaws.any(it => distance(it.at, point(30.0, 30.0)) < 1e-6)
}

test "an old seam just behind a break doesn't excuse it" {
  seamed = strip_and_slide(0.0, 4, -4.0, 0.0).matured()
  expect icing_sizes(seamed.cut(upright_strip(10.0, 20)).rest) == [10, 10, 200, 200, 206, 206]
}

test "nor do two old seams, one behind the other" {
  var cake = strip_and_slide(0.0, 4, -4.0, 0.0).matured().cut(upright_strip(2.0, 4)).rest
  cake.move(0, slide(point(-4.0, 0.0)))
  expect icing_sizes(cake.matured().cut(upright_strip(12.0, 20)).rest)
    == [10, 10, 10, 10, 200, 200, 206, 206]
}

// The first push leaves a jog of 3 mm in the level line, and the second cut runs through that jog.
test "two ends that have slid past each other are still partners" {
  jogged = strip_and_slide(0.0, 4, -4.0, 3.0).pieces()
  sides = divide(jogged, Line { through: point(0.0, 31.5), normal: point(0.0, 1.0) })
  pieces = sides.front.map(it => it.moved(slide(point(-4.0, 0.0)))) + sides.back
  at_jog = find(pieces, box).filter(it => distance(it.at, point(-4.0, 31.5)) < 3.0)
  expect at_jog.map(it => it.tenths) == [50, 50]
}

// One line comes from the right, and ends on an upright cut at (0, 0.5). The other comes from the
// upper left, and once it's pushed, it ends on a level cut at (0.5, 0).
test "two ends that meet around a corner are partners, whichever way they were drawn" {
  level = [point(-10.0, 0.5), point(40.0, 0.5), point(40.0, 40.0), point(-10.0, 40.0)]
  slanted = [point(-69.5, -20.0), point(-39.5, 10.0), point(-90.0, 10.0), point(-90.0, -20.0)]
  topping = Topping { loops: [level[..], each(slanted[..], slanted.reversed())], cherries: [] }
  halves = divide(Cake().pieces(), Line { through: point(0.0, 0.0), normal: point(0.0, 1.0) })
  quarter = divide(halves.front, Line { through: point(0.0, 0.0), normal: point(1.0, 0.0) }).front
  pieces = quarter + halves.back.map(it => it.moved(slide(point(50.0, 0.0))))
  expect find(pieces, topping).map(it => it.tenths).sorted() == [7, 7, 300, 300]
}

// Its corners are square, and the one on the right is at x = 40.
const diamond = Topping {
  loops: [[point(0.0, -40.0), point(40.0, 0.0), point(0.0, 40.0), point(-40.0, 0.0)]],
  cherries: [],
}

fn cut_at(x: F64) -> Sides {
  divide(Cake().pieces(), Line { through: point(x, 0.0), normal: point(1.0, 0.0) })
}

fn diamond_sizes(pieces: [Piece]) -> List<Int> {
  find(pieces, diamond).map(it => it.tenths).sorted()
}

// The line is 3 mm wide, so none of it is left where its middle was over 1.5 mm beyond the cut.
test "a bend that has lost its tip is broken only where none of the line is left" {
  expect diamond_sizes(cut_at(39.0).back) == []
  expect diamond_sizes(cut_at(38.0).back) == [10, 10]
  expect diamond_sizes(cut_at(35.0).back) == [70, 70]
  expect diamond_sizes(cut_at(20.0).back) == [300, 300]
}

test "the two ends of a tip that's left by itself aren't partners" {
  expect diamond_sizes(cut_at(39.0).front) == [300, 300]
}

// The strip takes y = 0.5 to 3.5, which holds one end of the nick. The line goes on from (36.5,
// 3.5).
test "a nick that loses an end to a later strip measures the jog that's left" {
  top = divide(cut_at(39.0).back, Line { through: point(0.0, 0.5), normal: point(0.0, 1.0) })
  bottom = divide(top.front, Line { through: point(0.0, 3.5), normal: point(0.0, 1.0) }).front
  pieces = top.back + bottom.map(it => it.moved(slide(point(0.0, -3.0))))
  expect find(pieces, diamond).filter(it => it.at.x > 0.0).map(it => it.tenths) == [10, 10]
}

test "the two ends of a line that crosses a sliver aren't partners" {
  expect icing_sizes(with_sliver()) == [10, 10, 200, 200, 206, 206]
}

test "a cut that only touches a bend in a line leaves no ends" {
  sides = cut_at(40.0)
  expect diamond_sizes(sides.front + sides.back) == []
}
