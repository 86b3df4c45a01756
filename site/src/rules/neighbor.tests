import ./helpers { Stroke, strip_and_slide }
import ./champion
import ./fitting { settle }
import ./flaw { Kind }
import ./piece { Piece, divide, whole_cake }
import ./plane { Point, distance, origin, point, polar, slide, turn_about }
import ./polygon
import ./topping { cherry_radius }

expect [1, 2, 8, 9, 10, 5000].map(year => Int(tolerance(year))) == [60, 55, 25, 20, 20, 20]

test "a flaw passes at the tolerance, and not a tenth beyond it" {
  flaw = Flaw { kind: :icing, at: origin, tenths: 45 }
  expect objection([flaw], 45) is none
  expect objection([flaw], 44) == flaw
}

test "an untouched cake has no flaw, however it lies" (recipe: u16, x: i8) {
  var cake = Cake()
  cake.move(0, turn_about(point(F64(x) / 8.0, 0.0), F64(x)))
  expect inspect(cake, recipe).is_empty()
}

test "she looks for all three kinds of flaw" {
  flaws = inspect(strip_and_slide(10.0, 20, 0.0, 0.0), 1)
  expect Kind.all.all(kind => flaws.any(flaw => flaw.kind == kind and flaw.tenths > 60))
}

test "seams that nothing was taken from are invisible to her" (recipe: u8, strokes: List<Stroke>) {
  var pieces: List<Piece> = [whole_cake()]
  for stroke in strokes[..min(strokes.size, 4)] {
    sides = divide(pieces, stroke.knife().blades().0)
    pieces = sides.front + sides.back
  }

  expect notches.find(pieces).is_empty()
  expect breaks.find(pieces, Topping(recipe)).is_empty()
  expect cherries.find(pieces, Topping(recipe)).is_empty()
}

test "turning the whole plate changes nothing that she measures" {
  game = champion.mended_in(8)
  sizes = game.flaws().map(it => it.tenths).filter(it => it > 5).sorted()
  expect sizes.size > 10
  for degrees in [37.0, 90.0, 211.0] {
    var cake = game.cake.matured()
    cake.move(0, turn_about(point(5.0, -9.0), degrees.to_radians()))
    expect inspect(cake, game.recipe).map(it => it.tenths).filter(it => it > 5).sorted() == sizes
  }
}

// What someone would see at a point. This looks at the picture, and knows nothing about cut edges.
type Sight = plate | sponge | icing | cherry

fn sight_at(cake: Cake, topping: Topping, at: Point) -> Sight {
  part = cake.pieces().first_where(it => polygon.contains(it.outline(), at)) else return :plate
  as_baked = part.place.inverse().apply(at)
  if topping.cherries.any(it => distance(it, as_baked) < cherry_radius) { return :cherry }
  is_iced = topping.icing().any(line => line.any(it => it.distance_to(as_baked) < 1.5))
  if is_iced { :icing } else { :sponge }
}

fn sights_around(cake: Cake, topping: Topping, at: Point) -> List<Sight> {
  List.filled_by(48, i => sight_at(cake, topping, at + polar(F64(i), 0.02 * F64(i + 1))))
}

data Theft { stroke: Stroke, x: i8, y: i8 }

test "wherever she points, there's something of that kind to see" (
  recipe: u8,
  first: Theft,
  second: Theft,
) {
  set_time_limit(2m)
  var cake = Cake()
  for theft in [first, second] {
    cake = cake.matured().cut(theft.stroke.knife()).rest
    push = slide(point(F64(theft.x), F64(theft.y)) / 4.0)
    if settle(cake, 0, push, :hand) is some(motion) { cake.move(0, motion) }
  }

  flaws = inspect(cake, recipe)
  for kind in Kind.all {
    found = objection(flaws.filter(it => it.kind == kind), last_tolerance) else continue
    expected: Sight = match kind {
      :notch => :plate
      :icing => :icing
      :cherry => :cherry
    }

    expect sights_around(cake, Topping(recipe), found.at).has(expected)
  }
}
