// Finds where the knife has left a line of icing broken.
import ./flaw { Flaw, measured, ruler }
import ./piece { Piece }
import ./plane { Line, Point, Segment, distance }
import ./topping { Topping, icing_width }

// A partner has to be on another piece and across the cut. One whose face looks back at the cut
// may be this far behind it, since a seam needn't be straight.
const leeway = 1.0

// Points that are closer than this are the same, but for rounding.
const hair = 1e-6

// Where a line of icing runs into a cut face of the piece with this index. Each Line is that face,
// and goes through the end: one as it lies, and one where it was in the cake as baked. The middle
// of the line went on to `fades_at` before the last of its width was off the piece. It was piped
// either out of the piece here, or into it.
data LooseEnd { face: Line, baked_face: Line, piece: Int, fades_at: Point, is_piped_out: Bool }

fn LooseEnd.at(self) -> Point { @face.through }
fn LooseEnd.heading(self) -> Point { @fades_at - @at() }

// The part of the face along which the line tapers away.
fn LooseEnd.tail(self) -> Segment { Segment { from: @at(), to: @face.nearest_to(@fades_at) } }

// A break is as large as the distance from a loose end to the nearest one that could continue it.
pub fn find(pieces: [Piece], topping: Topping) -> List<Flaw> {
  var ends = List<LooseEnd>()
  for icing in topping.icing() {
    for index, part in pieces { ends.append(loose_ends(part, index, icing)) }
  }

  steps = ends.map(end => end.step_to_next(ends))
  var flaws = List<Flaw>()
  for end in ends {
    var gap = F64(ruler)
    for i, other in ends {
      apart = distance(end.at(), other.at())
      if end.could_join(other) { gap = min(gap, apart) }
      if apart <= steps[i] + hair and end.could_carry_on(other) { gap = min(gap, apart) }
      if end.shares_nick_with(other) { gap = min(gap, end.tail().gap_to(other.tail())) }
    }

    if measured(:icing, end.at(), gap) is some(found) { flaws.push(found) }
  }

  flaws
}

// A later cut can run between the two ends at a seam, and a push along it can then slide them past
// each other. They were still across the cut as baked, unlike the ends at an old seam behind it.
fn LooseEnd.could_join(self, other: LooseEnd) -> Bool {
  if other.piece == @piece { return false }
  is_across(@face, other.face) or (@is_opposite(other) and is_across(@baked_face, other.baked_face))
}

// Where seams cross, two ends can meet around a corner, and needn't both be across the other's cut.
// But an end at an old seam behind a break is placed like that too. It runs the same way as the
// broken end, or its line is carried on by a nearer one, which step_to_next finds.
fn LooseEnd.could_carry_on(self, other: LooseEnd) -> Bool {
  @could_meet(other)
    and (@is_piped_out != other.is_piped_out or @heading().dot(other.heading()) < 0.0)
}

// How far it is to the nearest end that carries this line on in the direction that it was piped.
fn LooseEnd.step_to_next(self, ends: [LooseEnd]) -> F64 {
  var step = F64(ruler)
  for other in ends {
    if @is_piped_out != other.is_piped_out and @could_meet(other) {
      step = min(step, distance(@at(), other.at()))
    }
  }

  step
}

fn LooseEnd.could_meet(self, other: LooseEnd) -> Bool {
  other.piece != @piece
    and (is_either_across(@face, other.face) or is_either_across(@baked_face, other.baked_face))
}

fn is_either_across(a: Line, b: Line) -> Bool { is_across(a, b) or is_across(b, a) }

fn LooseEnd.is_opposite(self, other: LooseEnd) -> Bool {
  @face.normal.dot(other.face.normal) < -0.9
}

// A cut that takes the tip off a bend leaves two ends that head toward each other along it. The
// line is broken only between their tails. The two ends of a tip that's left by itself head apart.
fn LooseEnd.shares_nick_with(self, other: LooseEnd) -> Bool {
  @heads_toward(other) and other.heads_toward(self) and not @is_opposite(other)
}

fn LooseEnd.heads_toward(self, other: LooseEnd) -> Bool { @heading().dot(other.at() - @at()) > 0.0 }

// Ends on both sides of a closed seam lie on its line, so this looks at the cake behind the other.
fn is_across(face: Line, other: Line) -> Bool {
  face.height_of(other.advanced(-leeway).through) > 0.0
}

fn loose_ends(part: Piece, index: Int, icing: [Segment]) -> List<LooseEnd> {
  var ends = List<LooseEnd>()
  for edge in part.cut_edges() {
    for at in crossings(edge, icing) {
      baked_face = Line { ..edge.line(), through: at }
      first = icing.find_where(it => it.crossing(edge.line()) == at) else panic("it's on this loop")
      is_piped_out = edge.line().height_of(icing[first].to) > 0.0
      ends.push(LooseEnd {
        face: part.place.apply_to_line(baked_face),
        baked_face,
        piece: index,
        fades_at: part.place.apply(fading_point(icing, first, is_piped_out, edge.line())),
        is_piped_out,
      })
    }
  }

  ends
}

// A line that only touches the edge goes out and back in at one point, which doesn't count.
fn crossings(edge: Segment, icing: [Segment]) -> List<Point> {
  face = edge.line()
  all = icing.filter_map(it => it.crossing(face)).filter(at => edge.distance_to(at) <= hair)
  all.filter(at => all.count(other => distance(at, other) <= hair) == 1)
}

// Follows a loop of icing out from the end on its `first` stretch, until all of its width is past
// the face or it comes back.
fn fading_point(icing: [Segment], first: Int, is_piped_out: Bool, face: Line) -> Point {
  way = if is_piped_out { 1 } else { -1 }

  // This faces back, so that a line with exactly none of its width left counts as past it.
  limit = face.advanced(icing_width / 2.0).flipped()
  for count in 0..icing.size {
    stretch = icing[(first + way * count).floor_mod(icing.size)]
    if stretch.crossing(limit) is some(at) { return at }
    if count > 0 and stretch.crossing(face) is some(at) { return at }
  }

  panic("a loop that crosses a line comes back")
}
