// One convex piece of cake, and how its weight is shared out when it's cut.
import json { Json }
import math { pi, tau }
import ./plane { Line, Motion, Point, Segment, origin, polar }
import ./polygon

pub const baked_grams = 2000
pub const baked_radius = 100.0

// The round cake is a polygon with this many sides.
const crust_sides = 120
const crust_distance = baked_radius * (pi / F64(crust_sides)).cos()

const grams_per_area = F64(baked_grams) / polygon.area(whole_cake().shape)

// A piece that's thinner than this on average, in millimeters, falls apart.
const crumb_thickness = 0.4

pub type Grams = Int where 0 <= it <= baked_grams

// `shape` is where the piece was in the cake as it was baked, which decides the icing and the
// cherries that it has. `place` takes it from there to where it lies now.
pub data Piece { shape: List<Point>, place: Motion = Motion {}, grams: Grams }
pub Piece is Json

pub fn whole_cake() -> Piece {
  claim result.grams == baked_grams

  shape = List.filled_by(crust_sides, i => polar(tau * F64(i) / F64(crust_sides), baked_radius))
  Piece { shape, grams: baked_grams }
}

pub spec fn weight(pieces: [Piece]) -> Int { pieces.sum(piece => Int(piece.grams)) }

pub fn weigh(pieces: [Piece]) -> Int {
  claim result == weight(pieces)

  var grams = 0
  for piece in pieces { grams += piece.grams }
  grams
}

pub fn Piece.outline(self) -> List<Point> { @shape.map(corner => @place.apply(corner)) }

pub fn Piece.moved(self, motion: Motion) -> Piece { Piece { ..self, place: @place.then(motion) } }

// The edges of `shape` that a knife made. All the others are crust.
pub fn Piece.cut_edges(self) -> List<Segment> {
  polygon.edges(@shape).filter(edge => not is_crust(edge))
}

pub fn is_crust(edge: Segment) -> Bool { -edge.line().height_of(origin) > crust_distance - 0.001 }

pub fn Piece.is_crumb(self) -> Bool {
  2.0 * polygon.area(@shape) <= crumb_thickness * polygon.perimeter(@shape)
}

// What lies on each side of a cut.
pub data Sides { front: List<Piece> = [], back: List<Piece> = [] }

// Cuts through every piece that the line crosses.
pub fn divide(pieces: [Piece], line: Line) -> Sides {
  claim weight(result.front) + weight(result.back) == weight(pieces)

  var sides = Sides {}
  for piece in pieces {
    parts = piece.split(line)
    sides.front.extend(parts.front)
    sides.back.extend(parts.back)
  }

  sides
}

// The front part's weight is rounded to a whole gram, and the back part gets the rest. Each takes
// half of the error from earlier rounding, so neither is ever more than a gram off.
fn Piece.split(self, line: Line) -> Sides {
  claim weight(result.front) + weight(result.back) == @grams

  as_baked = @place.inverse().apply_to_line(line)
  front = polygon.clip(@shape, as_baked)
  back = polygon.clip(@shape, as_baked.flipped())
  if front.is_empty() { return Sides { back: [self] } }
  if back.is_empty() { return Sides { front: [self] } }

  heavier_by = (polygon.area(front) - polygon.area(back)) * grams_per_area
  grams = ((F64(@grams) + heavier_by) / 2.0).round().to_int_clamped(0, @grams)
  Sides {
    front: [Piece { shape: front, place: @place, grams }],
    back: [Piece { shape: back, place: @place, grams: @grams - grams }],
  }
}
