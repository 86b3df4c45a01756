// A slow second measurement of the flaws, by README.md's words. It starts from what's drawn, which
// is each piece's outline and the topping on it. Don't let it share the inspection's code.
import ./flaw { Flaw, Kind }
import ./piece { Piece, whole_cake }
import ./plane { Motion, Point, Segment, distance, origin }
import ./topping { Topping }

const longest = 30.0
const cherry_radius = 9.0
const icing_width = 3.0
const hair = 1e-6

// A face or the ribbon is tried at points this far apart.
const step = 0.25

// One edge of the outline of the piece with this index. `outward` points away from the piece.
data Side { piece: Int, edge: Segment, outward: Point, is_cut: Bool }

fn Side.height_of(self, at: Point) -> F64 { (at - @edge.from).dot(@outward) }

// `beyond` is where the line went to, for as long as some of its width was on the piece. A stretch
// was piped from its start to its finish.
data End { at: Point, side: Side, beyond: Point, is_finish: Bool }
data Half { chord: Segment, side: Side, thinner_part: F64 }

pub type Survey {
  pieces: List<List<Side>>,
  ways_back: List<Motion>,
  ribbon: List<Segment>,
  ends: List<End>,
  halves: List<Half>,
}

pub fn Survey.new(pieces: [Piece], topping: Topping) -> Survey {
  var survey = Survey { pieces: [], ways_back: [], ribbon: [], ends: [], halves: [] }
  crust = -sides_of(whole_cake().shape, 0)[0].height_of(origin)
  for index, part in pieces {
    var sides = sides_of(part.shape.map(at => part.place.apply(at)), index)

    // A side was cut if, as baked, it's nearer to the middle than the crust ever comes.
    for i, side in sides_of(part.shape, index) {
      sides[i].is_cut = -side.height_of(origin) < crust - 0.001
    }

    for points in topping.loops {
      survey.ends.append(ends_on(sides, points.map(at => part.place.apply(at))))
    }

    for cherry in topping.cherries {
      survey.halves.append(sides.filter_map(side => half_on(side, part.place.apply(cherry))))
    }

    survey.pieces.push(sides)
    survey.ways_back.push(part.place.inverse())
  }

  survey.ribbon = wrap(survey.pieces.flat_map(sides => sides.map(side => side.edge.from)))
  survey
}

// Whether there's a flaw of that kind at that very point, and of that size to the nearest tenth.
pub fn Survey.confirms(self, flaw: Flaw) -> Bool {
  size = F64(flaw.tenths) / 10.0
  match flaw.kind {
    :notch => {
      is_on_ribbon = @ribbon.any(span => span.distance_to(flaw.at) < hair)
      faces = @faces().filter(face => face.edge.distance_to(flaw.at) < hair)
      (is_on_ribbon and @dent(flaw.at).is_near(size, 0.051))
        or faces.any(face => @bareness(face, flaw.at).is_near(size, 0.051))
    }
    :icing =>
      @ends.any(end => distance(end.at, flaw.at) < hair and @break_at(end).is_near(size, 0.051))
    :cherry => @halves.any(half => {
      // She tries a cut side at every millimeter, so its worst point may be half of one from hers.
      distance(half.chord.middle(), flaw.at) < hair and -0.071 < @mismatch(half) - size < 0.55
    })
  }
}

// The size in millimeters of the largest flaw of this kind, anywhere on the cake.
pub fn Survey.largest(self, kind: Kind) -> F64 {
  sizes = match kind {
    :notch => @ribbon.flat_map(span => span.samples(step).map(at => @dent(at)))
      + @faces().flat_map(face => face.edge.samples(step).map(at => @bareness(face, at)))
    :icing => @ends.map(end => @break_at(end))
    :cherry => @halves.map(half => @mismatch(half))
  }

  sizes.max() else 0.0
}

fn Survey.faces(self) -> List<Side> { @pieces.flat_map(sides => sides.filter(it => it.is_cut)) }

fn Survey.dent(self, at: Point) -> F64 {
  var nearest = longest
  for sides in @pieces {
    for side in sides { nearest = min(nearest, side.edge.distance_to(at)) }
  }

  nearest
}

fn Survey.bareness(self, face: Side, at: Point) -> F64 {
  if @pieces.any(sides => holds(sides, at + face.outward * 0.0001)) { return 0.0 }
  ahead = Side {
    ..face,
    edge: Segment { from: at + face.outward * 0.0001, to: at },
    outward: -face.outward,
  }

  var nearest = min(face.edge.length(), longest)
  for sides in @pieces {
    for side in sides {
      if part_behind(ahead, side.edge) is some(part) {
        nearest = min(nearest, part.distance_to(at))
      }
    }
  }

  nearest
}

// An end is across the cut if the cake a millimeter in from it is. This says whether `other` is
// across the cut at `end` now, and whether it was before any push.
fn Survey.across(self, end: End, other: End) -> (Bool, Bool) {
  if other.side.piece == end.side.piece { return (false, false) }
  inside = other.at - other.side.outward
  as_baked = @ways_back[other.side.piece].apply(inside)
  before_pushes = @ways_back[end.side.piece].inverse().apply(as_baked)
  (end.side.height_of(inside) > 0.0, end.side.height_of(before_pushes) > 0.0)
}

// Whether `end` carries on the line that stops at `other`, around a corner or not.
fn Survey.carries_on(self, end: End, other: End) -> Bool {
  meeting = @ends.filter(it => [@across(it, other), @across(other, it)].any(way => way.0 or way.1))
  in_order = meeting.filter(it => it.is_finish != other.is_finish)
  is_head_on = (end.beyond - end.at).dot(other.beyond - other.at) < 0.0
  (in_order.has(end) or (meeting.has(end) and is_head_on))
    and in_order.all(it => distance(it.at, other.at) > distance(end.at, other.at) - hair)
}

// On an opposite face, it's enough that an end was across the cut before any push.
fn Survey.break_at(self, end: End) -> F64 {
  partners = @ends.filter(other => {
    (is_across, was_across) = @across(end, other)
    is_opposite = other.side.outward.dot(end.side.outward) < -0.9
    distance(end.at, other.at) < longest
      and (is_across or (is_opposite and was_across) or @carries_on(end, other))
  })

  in_nick = @ends.filter(other => {
    between = other.at - end.at
    other.side.outward.dot(end.side.outward) >= -0.9
      and (end.beyond - end.at).dot(between) > 0.0
      and (other.beyond - other.at).dot(between) < 0.0
  })

  gaps = partners.map(other => distance(end.at, other.at))
    + in_nick.flat_map(other => end.tail().samples(0.001).map(at => other.tail().distance_to(at)))
  min(gaps.min() else longest, longest)
}

fn End.tail(self) -> Segment {
  along = @side.edge.direction()
  Segment { from: @at, to: @at + along * (@beyond - @at).dot(along) }
}

fn Survey.mismatch(self, half: Half) -> F64 {
  facing = @halves.filter(other => {
    other.side.piece != half.side.piece
      and other.side.outward.dot(half.side.outward) < 0.0
      and half.side.height_of(other.chord.middle()) > -1.0
  })

  gaps = half.chord.samples(0.04).map(at => {
    facing.map(other => other.chord.distance_to(at)).min() else longest
  })

  min(gaps.max() else 0.0, min(half.thinner_part, half.chord.length()))
}

fn sides_of(corners: [Point], piece: Int) -> List<Side> {
  List.filled_by(corners.size, i => {
    edge = Segment { from: corners[i], to: corners[(i + 1) % corners.size] }
    Side { piece, edge, outward: -edge.direction().perpendicular(), is_cut: false }
  })
}

fn holds(sides: [Side], at: Point) -> Bool { sides.all(side => side.height_of(at) <= 0.0) }

fn part_behind(side: Side, segment: Segment) -> Segment? {
  (start, end) = (side.height_of(segment.from), side.height_of(segment.to))
  if start > 0.0 and end > 0.0 { return none }
  if start <= 0.0 and end <= 0.0 { return segment }
  border = segment.from.mix(segment.to, start / (start - end))
  if start > 0.0 { Segment { ..segment, from: border } } else { Segment { ..segment, to: border } }
}

// Keeps what a piece has of a loop of icing, and finds where no other stretch carries it on.
fn ends_on(sides: [Side], points: [Point]) -> List<End> {
  kept = sides_of(points, 0).filter_map(stretch => {
    var part = stretch.edge
    for side in sides { part = try part_behind(side, part) }
    if part.length() > hair { part } else { none }
  })

  tips = kept.flat_map(it => [it.from, it.to])
  loose = tips.filter(at => tips.count(other => distance(at, other) < hair) == 1)
  loose.flat_map(at => sides.filter(it => it.edge.distance_to(at) < hair).map(side => End {
    at,
    side,
    beyond: other_tip(at, overhanging(side, points)),
    is_finish: kept.any(it => it.to == at),
  }))
}

// The stretches of a loop that are in front of a side, but by less than half of the line's width.
fn overhanging(side: Side, points: [Point]) -> List<Segment> {
  limit = side.edge.from + side.outward * (icing_width / 2.0)
  sides_of(points, 0).filter_map(stretch => {
    in_front = try part_behind(Side { ..side, outward: -side.outward }, stretch.edge)
    part_behind(Side { ..side, edge: Segment { from: limit, to: limit } }, in_front)
  })
}

// Goes from one tip of a chain of stretches to the other.
fn other_tip(at: Point, take stretches: List<Segment>) -> Point {
  next = stretches.find_where(it => it.distance_to(at) < hair) else return at
  Segment { from, to } = stretches.remove(next)
  other_tip(if distance(at, from) < distance(at, to) { to } else { from }, stretches)
}

// Solves for where the side is a cherry's radius from its middle.
fn half_on(side: Side, cherry: Point) -> Half? {
  (start, along) = (side.edge.from, side.edge.direction())
  middle = (cherry - start).dot(along)
  square = middle * middle - (cherry - start).length_squared() + cherry_radius * cherry_radius
  if square <= 0.0 { return none }
  (from, to) = (max(middle - square.sqrt(), 0.0), min(middle + square.sqrt(), side.edge.length()))
  if from >= to { return none }
  Half {
    chord: Segment { from: start + along * from, to: start + along * to },
    side,
    thinner_part: cherry_radius - side.height_of(cherry).abs(),
  }
}

// Winds a ribbon around the points, from each one to the one that has all the rest on its inside.
fn wrap(points: [Point]) -> List<Segment> {
  start = points.min_by(at => (at.x, at.y)) else return []
  var spans = List<Segment>(), from = start
  loop {
    var to = from
    for next in points {
      outside = -(to - from).normalize_or_zero().cross(next - from)
      is_farther = outside > -1e-9 and distance(from, next) > distance(from, to)
      if outside > 1e-9 or is_farther { to = next }
    }

    spans.push(Segment { from, to })
    if distance(to, start) < hair { return spans }
    if spans.size > points.size { panic("the ribbon doesn't close") }
    from = to
  }
}
