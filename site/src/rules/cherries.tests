import ./cake { Cake }
import ./helpers { strip_and_slide, with_sliver, worst_size }
import ./plane { point }

fn cherry_size(cake: Cake, cherries: List<Point>) -> Int {
  worst_size(find(cake.pieces(), Topping { loops: [], cherries }))
}

fn closed() -> Cake { strip_and_slide(0.0, 20, -20.0, 0.0) }

test "a cherry that's whole, or wholly eaten, is no flaw" {
  expect cherry_size(closed(), [point(0.0, 0.0), point(19.5, 40.0)]) == 0
}

test "a lone half cherry measures its thinner side" {
  expect cherry_size(closed(), [point(10.0, 0.0)]) == 90
  expect cherry_size(closed(), [point(17.0, 0.0)]) == 20
  expect cherry_size(closed(), [point(4.0, 0.0)]) == 30
}

test "halves of two different cherries can be partners" {
  pair = [point(10.0, 0.0), point(-10.0, 25.0)]
  expect cherry_size(closed(), pair) == 90
  expect cherry_size(strip_and_slide(0.0, 20, -20.0, 21.0), pair) == 40
  expect cherry_size(strip_and_slide(0.0, 20, -20.0, 25.0), pair) == 0
}

// The sliver has been pushed 4 mm, so its bare face goes through the middle of this cherry.
test "the two sides of a sliver of cherry aren't partners" {
  expect cherry_size(with_sliver(), [point(-5.2, 0.0)]) == 90
}
