// Finds the cherries that the knife has left without their other half.
import ./flaw { Flaw, measured, ruler }
import ./piece { Piece }
import ./plane { Line, Point, Segment }
import ./topping { Topping, cherry_radius }

// A half that faces another may lie this far behind its cut, since a seam needn't be straight.
const leeway = 1.0

// Where a cut face passes through a cherry. `depth` is how thick the cherry is on its thinner side.
data CutCherry { chord: Segment, face: Line, depth: F64, piece: Int }

// A half cherry is as far off as its cut side is from another's. A cherry that has only been
// grazed counts for no more than the sliver that came off it.
pub fn find(pieces: [Piece], topping: Topping) -> List<Flaw> {
  var halves = List<CutCherry>()
  for index, part in pieces { halves.append(cut_cherries(part, index, topping.cherries)) }

  var flaws = List<Flaw>()
  for half in halves {
    partners = halves.filter(other => half.is_facing(other))
    gaps = half.chord.samples(1.0).map(at => distance_to_nearest(partners, at))
    size = min(gaps.max() else 0.0, min(half.depth, half.chord.length()))
    if measured(:cherry, half.chord.middle(), size) is some(found) { flaws.push(found) }
  }

  flaws
}

fn CutCherry.is_facing(self, other: CutCherry) -> Bool {
  other.piece != @piece
    and @face.normal.dot(other.face.normal) < 0.0
    and @face.height_of(other.chord.middle()) > -leeway
}

fn distance_to_nearest(halves: [CutCherry], at: Point) -> F64 {
  halves.map(half => half.chord.distance_to(at)).min() else F64(ruler)
}

fn cut_cherries(part: Piece, index: Int, centers: [Point]) -> List<CutCherry> {
  var halves = List<CutCherry>()
  for edge in part.cut_edges() {
    for cherry in centers {
      if edge.distance_to(cherry) >= cherry_radius { continue }
      height = edge.line().height_of(cherry).abs()
      halves.push(CutCherry {
        chord: part.place.apply_to_segment(chord_through(cherry, height, edge)),
        face: part.place.apply_to_line(edge.line()),
        depth: cherry_radius - height,
        piece: index,
      })
    }
  }

  halves
}

// The part of the edge that's inside a cherry, whose middle is `height` from the edge's line.
fn chord_through(cherry: Point, height: F64, edge: Segment) -> Segment {
  reach = edge.direction() * max(cherry_radius * cherry_radius - height * height, 0.0).sqrt()
  Segment { from: edge.nearest_to(cherry - reach), to: edge.nearest_to(cherry + reach) }
}
