// Finds where the knife has left a line of icing or a cherry without its other half.
import ./flaw { Flaw, measured, ruler }
import ./piece { Piece }
import ./plane { Line, Point, Segment, distance }
import ./topping { Topping, cherry_radius }

// A partner has to be across the cut, and may be only this far behind it.
const leeway = 1.0

// Where a line of icing runs into a cut face.
data LooseEnd { at: Point, face: Line }

// A break is as large as the distance from a loose end to the nearest one that could continue it.
pub fn in_icing(pieces: [Piece], topping: Topping) -> List<Flaw> {
  icing = topping.icing()
  ends = pieces.flat_map(it => loose_ends(it, icing))
  var flaws = List<Flaw>()
  for i, end in ends {
    var gap = F64(ruler)
    for j, other in ends {
      if j != i and end.face.height_of(other.at) > -leeway {
        gap = min(gap, distance(end.at, other.at))
      }
    }

    if measured(:icing, end.at, gap) is some(found) { flaws.push(found) }
  }

  flaws
}

fn loose_ends(part: Piece, icing: [Segment]) -> List<LooseEnd> {
  var ends = List<LooseEnd>()
  for edge in part.cut_edges() {
    face = edge.line()
    for stretch in icing {
      at = stretch.crossing(face) else continue
      if edge.distance_to(at) > 1e-6 { continue }
      ends.push(LooseEnd { at: part.place.apply(at), face: part.place.apply_to_line(face) })
    }
  }

  ends
}

// Where a cut face passes through a cherry. `depth` is how thick the cherry is on its thinner side.
data CutCherry { chord: Segment, face: Line, depth: F64 }

// A half cherry is as far off as its cut side is from another's. A cherry that has only been
// grazed counts for no more than the sliver that came off it.
pub fn in_cherries(pieces: [Piece], topping: Topping) -> List<Flaw> {
  halves = pieces.flat_map(it => cut_cherries(it, topping.cherries))
  var flaws = List<Flaw>()
  for half in halves {
    partners = halves.filter(other => half.is_facing(other))
    gaps = half.chord.samples(1.0).map(at => distance_to_nearest(partners, at))
    size = min(gaps.max() else 0.0, min(half.depth, half.chord.length()))
    if measured(:cherry, half.chord.middle(), size) is some(found) { flaws.push(found) }
  }

  flaws
}

fn CutCherry.is_facing(self, other: CutCherry) -> Bool {
  @face.normal.dot(other.face.normal) < 0.0 and @face.height_of(other.chord.middle()) > -leeway
}

fn distance_to_nearest(halves: [CutCherry], at: Point) -> F64 {
  halves.map(half => half.chord.distance_to(at)).min() else F64(ruler)
}

fn cut_cherries(part: Piece, cherries: [Point]) -> List<CutCherry> {
  var halves = List<CutCherry>()
  for edge in part.cut_edges() {
    for cherry in cherries {
      if edge.distance_to(cherry) >= cherry_radius { continue }
      height = edge.line().height_of(cherry).abs()
      halves.push(CutCherry {
        chord: part.place.apply_to_segment(chord_through(cherry, height, edge)),
        face: part.place.apply_to_line(edge.line()),
        depth: cherry_radius - height,
      })
    }
  }

  halves
}

// The part of the edge that's inside a cherry, whose middle is `height` from the edge's line.
fn chord_through(cherry: Point, height: F64, edge: Segment) -> Segment {
  reach = edge.direction() * max(cherry_radius * cherry_radius - height * height, 0.0).sqrt()
  Segment { from: edge.nearest_to(cherry - reach), to: edge.nearest_to(cherry + reach) }
}
