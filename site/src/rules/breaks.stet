// Finds the breaks in the icing. An end can have a partner across a cut, around a corner or at a
// nicked bend, which are README.md's three rules in its order.
import ./flaw { Flaw, measured, ruler }
import ./piece { Piece }
import ./plane { Line, Point, Segment, distance }
import ./topping { Topping, icing_width }

// An end whose face looks back at a cut may be this far behind it and still count as across it,
// since a seam needn't be straight.
const leeway = 1.0

// Points that are closer than this are the same, but for rounding.
const hair = 1e-6

// Where a line of icing runs into a cut face of the piece with this index. Each Line is that face,
// and goes through the end: one as it lies, and one where it was in the cake as baked. The middle
// of the line went on to `fades_at` before the last of its width was off the piece. The icing on a
// piece has a start and a finish, by the way that its loop was drawn.
data LooseEnd { face: Line, baked_face: Line, piece: Int, fades_at: Point, is_finish: Bool }

fn LooseEnd.at(self) -> Point { @face.through }
fn LooseEnd.heading(self) -> Point { @fades_at - @at() }

// A break is the smallest gap that any rule gives. With no partner, it's as long as her ruler.
pub fn find(pieces: [Piece], topping: Topping) -> List<Flaw> {
  var ends = List<LooseEnd>()
  for icing in topping.icing() {
    for index, part in pieces { ends.append(loose_ends(part, index, icing)) }
  }

  stops = ends.map(end => Stop { end, goes_on_within: end.distance_to_sequel(ends) })
  ends.filter_map(end => {
    gap = min(end.gap_across_cut(ends), min(end.gap_around_corner(stops), end.gap_at_nick(ends)))
    measured(:icing, end.at(), gap)
  })
}

// Across a cut.
fn LooseEnd.gap_across_cut(self, ends: [LooseEnd]) -> F64 {
  var gap = F64(ruler)
  for other in ends {
    apart = distance(@at(), other.at())
    if apart >= gap or other.piece == @piece { continue }

    // A later cut can run between the two ends at a seam, and a push along it can then slide them
    // past each other. They were across it as baked, unlike the ends at an old seam behind it.
    if other.lies_across(self) or (@is_opposite(other) and other.was_baked_across(self)) {
      gap = apart
    }
  }

  gap
}

// An end, and how far it is from there to where its own line goes on.
data Stop { end: LooseEnd, goes_on_within: F64 }

// Around a corner. Where seams cross, two ends can meet without both being across the other's cut.
// But an end at an old seam behind a break is placed like that too. It's ruled out because it runs
// the same way as the broken end, or because its own line goes on at a nearer one.
fn LooseEnd.gap_around_corner(self, stops: [Stop]) -> F64 {
  var gap = F64(ruler)
  for stop in stops {
    apart = distance(@at(), stop.end.at())
    if apart > stop.goes_on_within + hair or not @shares_corner_with(stop.end) { continue }
    if @is_finish != stop.end.is_finish or @heading().dot(stop.end.heading()) < 0.0 {
      gap = min(gap, apart)
    }
  }

  gap
}

// A line goes on from a finish at the nearest start that shares a corner with it, and the other way
// around.
fn LooseEnd.distance_to_sequel(self, ends: [LooseEnd]) -> F64 {
  var nearest = F64(ruler)
  for other in ends {
    if @is_finish == other.is_finish { continue }
    apart = distance(@at(), other.at())
    if apart < nearest and @shares_corner_with(other) { nearest = apart }
  }

  nearest
}

fn LooseEnd.shares_corner_with(self, other: LooseEnd) -> Bool {
  if other.piece == @piece { return false }
  other.lies_across(self)
    or @lies_across(other)
    or other.was_baked_across(self)
    or @was_baked_across(other)
}

// At a nicked bend. A cut that takes the tip off a bend leaves two ends that head toward each other
// along it, and the line is broken only between their tails. The two ends of a tip that's left by
// itself head apart.
fn LooseEnd.gap_at_nick(self, ends: [LooseEnd]) -> F64 {
  var gap = F64(ruler)
  for other in ends {
    if @heads_toward(other) and other.heads_toward(self) and not @is_opposite(other) {
      gap = min(gap, @tail().gap_to(other.tail()))
    }
  }

  gap
}

fn LooseEnd.heads_toward(self, other: LooseEnd) -> Bool { @heading().dot(other.at() - @at()) > 0.0 }

// The part of the face along which the line tapers away.
fn LooseEnd.tail(self) -> Segment { Segment { from: @at(), to: @face.nearest_to(@fades_at) } }

// Whether this end is across the other's cut, as the pieces lie now.
fn LooseEnd.lies_across(self, other: LooseEnd) -> Bool { is_beyond(@face, other.face) }

// The same, in the cake as it was baked.
fn LooseEnd.was_baked_across(self, other: LooseEnd) -> Bool {
  is_beyond(@baked_face, other.baked_face)
}

// Ends on both sides of a closed seam lie on its line, so this looks at the cake behind the end.
fn is_beyond(end: Line, cut: Line) -> Bool { cut.height_of(end.advanced(-leeway).through) > 0.0 }

fn LooseEnd.is_opposite(self, other: LooseEnd) -> Bool {
  @face.normal.dot(other.face.normal) < -0.9
}

fn loose_ends(part: Piece, index: Int, icing: [Segment]) -> List<LooseEnd> {
  var ends = List<LooseEnd>()
  for edge in part.cut_edges() {
    face = edge.line()
    for at in crossings(edge, icing) {
      baked_face = Line { ..face, through: at }
      first = icing.find_where(it => it.crossing(face) == at) else panic("it's on this loop")
      is_finish = face.height_of(icing[first].to) > 0.0
      ends.push(LooseEnd {
        face: part.place.apply_to_line(baked_face),
        baked_face,
        piece: index,
        fades_at: part.place.apply(fading_point(icing, first, is_finish, face)),
        is_finish,
      })
    }
  }

  ends
}

// A line that only touches the edge goes out and back in at one point, which doesn't count.
fn crossings(edge: Segment, icing: [Segment]) -> List<Point> {
  face = edge.line()
  all = icing.filter_map(it => it.crossing(face)).filter(at => edge.distance_to(at) <= hair)
  all.filter(at => all.count(other => distance(at, other) <= hair) == 1)
}

// Follows a loop of icing out from the end on its `first` stretch, until all of its width is past
// the face or it comes back.
fn fading_point(icing: [Segment], first: Int, is_finish: Bool, face: Line) -> Point {
  way = if is_finish { 1 } else { -1 }

  // This faces back, so that a line with exactly none of its width left counts as past it.
  limit = face.advanced(icing_width / 2.0).flipped()
  for count in 0..icing.size {
    stretch = icing[(first + way * count).floor_mod(icing.size)]
    if stretch.crossing(limit) is some(at) { return at }
    if count > 0 and stretch.crossing(face) is some(at) { return at }
  }

  panic("a loop that crosses a line comes back")
}
