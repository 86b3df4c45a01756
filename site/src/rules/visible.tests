// She objects only to a flaw that's there, at the size that she says, and she misses none.
import math { pi }
import random { Rng }
import ./breaks
import ./cake { Cake }
import ./champion
import ./cherries
import ./fitting { Grip, settle }
import ./flaw { Flaw, Kind, worst }
import ./game { family_recipe }
import ./helpers { Stroke, strip_and_slide, worst_size }
import ./knife { Knife }
import ./neighbor { inspect }
import ./notches
import ./piece { Piece, divide, whole_cake }
import ./plane {
  Line, Point, Segment, angle_between, distance, origin, point, polar, slide, turn_about,
}
import ./polygon
import ./surveyor { Survey }
import ./topping { Topping, icing_width }

fn expect_agreement(cake: Cake, recipe: Int) {
  (flaws, survey) = (inspect(cake, recipe), Survey(cake.pieces(), Topping(recipe)))
  expect flaws.filter(it => not survey.confirms(it)) == []
  for kind in Kind.all {
    found = F64(worst_size(flaws.filter(it => it.kind == kind))) / 10.0
    expect survey.largest(kind) <= found + most_missed(kind) + 0.051
  }
}

// She tries a face or the ribbon every 2 mm, and a cherry's cut side every 1 mm.
table most_missed(kind: Kind) -> F64 {
  :notch  => 1.0
  :icing  => 0.0
  :cherry => 0.5
}

// Up to four years of thefts near the middle, each closed a little carelessly. Most of the flaws
// are then near the tolerance, where a wrong size would change her verdict.
fn carelessly_mended(seed: Int) -> Cake {
  var rng = random.new(seed), cake = Cake()
  for _ in 0..=rng.below(4) {
    along = polar(7.0 * rng.float())
    middle = cake.center() + along.perpendicular() * (40.0 * rng.float())
    knife = Knife {
      shape: if rng.below(2) == 0 { :strip } else { :wedge },
      from: middle - along * (110.0 * rng.float()),
      to: middle,
      width: 3 + rng.below(10),
    }

    (left, right) = knife.blades()
    closing = match knife.shape {
      :strip => slide(right.normal * F64(knife.width))
      :wedge => turn_about(knife.from, angle_between(left.normal, -right.normal))
    }

    slip = turn_about(middle, 0.04 * (rng.float() - 0.5))
      .then(slide(polar(7.0 * rng.float(), 4.0 * rng.float())))
    cake = cake.matured().cut(knife).rest
    grip = if rng.below(2) == 0 { Grip.hand } else { Grip.key }
    if settle(cake, 0, closing.then(slip), grip) is some(motion) { cake.move(0, motion) }
  }

  cake
}

test "a second measurement agrees with hers, on any mended cake" (recipe: u8, seed: u32) {
  set_time_limit(2m)
  expect_agreement(carelessly_mended(seed), recipe)
}

data Theft { stroke: Stroke, x: i8, y: i8, degrees: i8 }

test "a second measurement agrees with hers, on any wrecked cake" (recipe: u8, thefts: [Theft; 3]) {
  set_time_limit(2m)
  var cake = Cake()
  for theft in thefts {
    cake = cake.cut(theft.stroke.knife()).rest
    turn = turn_about(origin, F64(theft.degrees).to_radians())
    shove = turn.then(slide(point(F64(theft.x), F64(theft.y)) / 4.0))
    if settle(cake, 0, shove, :hand) is some(motion) { cake.move(0, motion) }
  }

  expect_agreement(cake, recipe)
}

test "a second measurement agrees with hers, through a winning game" {
  set_time_limit(2m)
  for year in [1, 5, 10, 14] {
    expect_agreement(champion.mended_in(year).cake, family_recipe)
  }
}

test "the second measurement confirms nothing on a sound rim, an unbroken line or a whole cherry" {
  topping = Topping(family_recipe)
  survey = Survey(strip_and_slide(30.0, 10, 0.0, 0.0).pieces(), topping)
  for at in [point(-100.0, 0.0), point(-91.0, 0.0), origin] {
    for kind in Kind.all {
      for tenths in 1..=300 { expect not survey.confirms(Flaw { kind, at, tenths }) }
    }
  }
}

test "the second measurement refuses a real flaw at the wrong size, place or kind" {
  cake = strip_and_slide(0.0, 10, -7.0, 2.0)
  survey = Survey(cake.pieces(), Topping(family_recipe))
  for kind in Kind.all {
    flaw = worst(inspect(cake, family_recipe).filter(it => it.kind == kind)) else panic("no flaw")
    expect survey.confirms(flaw)
    expect not survey.confirms(Flaw { ..flaw, tenths: flaw.tenths + 2 })
    expect not survey.confirms(Flaw { ..flaw, at: flaw.at + point(0.5, 0.0) })
    expect Kind.all.count(other => survey.confirms(Flaw { ..flaw, kind: other })) == 1
  }
}

// Parts the cake along a line, takes nothing, and pushes one side a little way along and apart.
// Returns how far it went.
fn jostle(edit pieces: List<Piece>, edit rng: Rng) -> F64 {
  across = polar(7.0 * rng.float())
  shift = across * max(rng.float() - 0.5, 0.0) + across.perpendicular() * (6.0 * rng.float() - 3.0)
  sides =
    divide(pieces, Line { through: polar(7.0 * rng.float(), 85.0 * rng.float()), normal: across })
  pieces = sides.front.map(it => it.moved(slide(shift))) + sides.back
  shift.length()
}

// This is the harm that must never happen, and doesn't depend on how a flaw is defined.
test "with nothing eaten, no flaw is larger than the pieces were moved" (recipe: u8, seed: u32) {
  topping = Topping(recipe)
  var rng = random.new(seed), pieces: List<Piece> = [whole_cake()], moved = 0.0
  for _ in 0..3 {
    moved += jostle(edit pieces, edit rng)
    flaws = notches.find(pieces) + breaks.find(pieces, topping) + cherries.find(pieces, topping)
    expect F64(worst_size(flaws)) / 10.0 <= moved + 0.051
  }
}

// A point on the middle of a line of icing, and the way from there to the line's edge.
data Dab { at: Point, aside: Point }

const dab_spacing = 0.05

fn dabs_along(points: [Point]) -> List<Dab> {
  polygon.edges(points).flat_map(stretch => stretch.samples(dab_spacing)[1..]
    .map(at => Dab { at, aside: stretch.line().normal * (icing_width / 2.0) }))
}

// This goes by the line as it's painted, with its width. It shaves a bend by up to that width past
// its middle, and then runs seams through the spot.
test "a break in the icing is no longer than the stretch where none of it shows" (
  recipe: u8,
  seed: u32,
) {
  topping = Topping(recipe)
  var rng = random.new(seed)
  dabs = dabs_along(topping.loops[rng.below(2)])
  bend = rng.below(dabs.size)
  outward = dabs[bend].aside.normalize_or_zero() * (if rng.below(2) == 0 { 1.0 } else { -1.0 })
  blade = Line { through: dabs[bend].at, normal: outward }.advanced(-icing_width * rng.float())
  var pieces = divide([whole_cake()], blade).back
  for _ in 0..rng.below(4) {
    through = dabs[bend].at + polar(7.0 * rng.float(), 5.0 * rng.float())
    sides = divide(pieces, Line { through, normal: polar(7.0 * rng.float()) })
    pieces = sides.front + sides.back
  }

  var bare = 0.0, ends = List<Segment>()
  for step in [-1, 1] {
    var i = bend
    while blade.height_of(dabs[i].at) > 0.0 {
      edges = [dabs[i].at - dabs[i].aside, dabs[i].at + dabs[i].aside]
      if edges.all(at => blade.height_of(at) > 0.0) { bare += dab_spacing }

      // She'd object in any year to a stretch that's longer than this.
      if bare > 6.0 { return }
      i = (i + step).floor_mod(dabs.size)
    }

    ends.push(Segment { from: dabs[(i - step).floor_mod(dabs.size)].at, to: dabs[i].at })
  }

  flaws = breaks.find(pieces, topping)
  at_ends = flaws.filter(flaw => ends.any(end => end.distance_to(flaw.at) < 1e-6))
  expect F64(worst_size(at_ends)) / 10.0 <= bare + 3.0 * dab_spacing
}

// Eats a strip whose near side passes within 2 mm of the spot, and closes the gap from the far side
// with a slip of up to 3 mm.
fn steal_beside(spot: Point, across: Point, edit pieces: List<Piece>, edit rng: Rng) {
  width = F64(3 + rng.below(8))
  near = Line { through: spot + polar(7.0 * rng.float(), 2.0 * rng.float()), normal: across }
  closing = slide(across.perpendicular() * (6.0 * rng.float() - 3.0) - across * width)
  far_side = divide(pieces, near.advanced(width)).front.map(it => it.moved(closing))
  pieces = (divide(pieces, near).back + far_side).filter(it => not it.is_crumb())
}

// Follows a line of icing as it was piped, and gives each stretch of it that's left on one piece,
// as the places where its dabs now lie.
fn stretches_left(dabs: [Dab], pieces: [Piece]) -> List<List<Point>> {
  faces = pieces.map(part => part.cut_edges().map(it => it.line()))
  var stretches = List<List<Point>>(), previous: Int? = none
  for dab in dabs {
    owner = faces.find_where(lines => lines.all(it => it.height_of(dab.at) <= 0.0))
    if owner is some(index) {
      if owner != previous { stretches.push([]) }
      stretches[stretches.size - 1].push(pieces[index].place.apply(dab.at))
    }

    previous = owner
  }

  stretches
}

// This knows nothing of which ends she takes for partners. A stretch that's no longer than it's
// wide is a stray tip, and a step of over 6 mm is a break in any year.
test "however seams cross on a line, a break is no larger than the step to where it goes on" (
  recipe: u8,
  seed: u32,
) {
  set_time_limit(2m)
  topping = Topping(recipe)
  var rng = random.new(seed)
  dabs = dabs_along(topping.loops[min(rng.below(4), 1)])
  for _ in 0..10 {
    start = rng.below(dabs.size - 1200)
    var pieces: List<Piece> = [whole_cake()]
    for _ in 0..2 + rng.below(2) {
      steal_beside(dabs[start + 600].at, polar(7.0 * rng.float()), edit pieces, edit rng)
    }

    flaws = breaks.find(pieces, topping)
    stretches = stretches_left(dabs[start..start + 1200], pieces)
    for i in 1..stretches.size {
      (before, after) = (stretches[i - 1], stretches[i])
      step = Segment { from: before[before.size - 1], to: after[0] }
      shortest = dab_spacing * F64(min(before.size, after.size))
      if shortest <= icing_width or step.length() > 6.0 { continue }
      at_step =
        flaws.filter(it => [step.from, step.to].any(end => distance(end, it.at) < dab_spacing))
      expect F64(worst_size(at_step)) / 10.0 <= step.length() + 3.0 * dab_spacing
    }
  }
}

const square = Topping {
  loops: [[point(-60.0, -60.0), point(60.0, -60.0), point(60.0, 60.0), point(-60.0, 60.0)]],
  cherries: [],
}

// The seam and the cut both cross the square's top, each at up to 45 degrees from upright. All
// that's beyond the cut is gone, so the line's other end is far away.
test "however an old seam lies behind it, a line that stops has no partner" (seed: u32) {
  var rng = random.new(seed)
  spot = point(0.0, -60.0)
  for _ in 0..10 {
    along = polar(pi * F64(rng.below(2)))
    var pieces: List<Piece> = [whole_cake()]
    steal_beside(spot, along.rotate(polar(pi / 2.0 * (rng.float() - 0.5))), edit pieces, edit rng)
    blade = Line {
      through: spot + along * (6.0 * rng.float()),
      normal: along.rotate(polar(pi / 2.0 * (rng.float() - 0.5))),
    }

    left = divide(pieces, blade).back.filter(it => not it.is_crumb())
    flaws = breaks.find(left, square)
    expect worst_size(flaws.filter(it => distance(it.at, spot) < 25.0)) == 300
  }
}

// The keys move the knife by whole millimeters, which takes it exactly through corners of the
// icing.
test "seams along whole millimeters, with nothing taken, leave the icing whole" {
  topping = Topping(family_recipe)
  for x in [-91.0, 0.0, 91.0] {
    for y in [-91.0, 0.0, 91.0] {
      upright = divide([whole_cake()], Line { through: point(x, y), normal: polar(0.0) })
      level =
        divide(upright.front + upright.back, Line { through: point(x, y), normal: polar(pi / 2.0) })
      expect breaks.find(level.front + level.back, topping) == []
    }
  }
}
