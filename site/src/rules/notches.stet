// Finds notches of two sorts: dents in the outline, and cut faces that are left bare.
import ./flaw { Flaw, measured, ruler }
import ./piece { Piece }
import ./plane { Point, Segment, distance }
import ./polygon

// An edge is checked at points that are at most this far apart.
const step = 2.0

pub fn find(pieces: [Piece]) -> List<Flaw> {
  patches = pieces.map(it => Patch(it.outline()))
  ribbon = polygon.hull(patches.flat_map(patch => patch.corners))
  faces = pieces.flat_map(it => it.cut_edges().map(edge => it.place.apply_to_segment(edge)))
  polygon.edges(ribbon).filter_map(span => dent_under(span, patches))
    + faces.filter_map(face => bare_spot_on(face, patches))
}

// A dent is as deep as the cake is far from a ribbon that's pulled tight around it.
fn dent_under(span: Segment, patches: [Patch]) -> Flaw? {
  (at, depth) = farthest_from(patches, span, F64(ruler))
  measured(:notch, at, depth)
}

// A face is as bare as the nearest cake in front of it is far. But a nick is never counted as
// larger than its own length, even with nothing in front of it.
fn bare_spot_on(face: Segment, patches: [Patch]) -> Flaw? {
  limit = min(face.length(), F64(ruler))

  // Pieces that lie alongside the face only touch its line, and mustn't count as covering it. The
  // margin is tiny because it also trims the sharp corners of the pieces that do.
  just_ahead = face.line().advanced(0.0001)
  nearby = patches.filter(patch => face.distance_to(patch.center) - patch.radius < limit)
  ahead = nearby.map(patch => polygon.clip(patch.corners, just_ahead))
  cover = ahead.filter(corners => not corners.is_empty()).map(corners => Patch(corners))
  (at, gap) = farthest_from(cover, face, limit)
  measured(:notch, at, gap)
}

// The point of the segment that's farthest from any patch, and how far it is, up to the limit.
// The middle wins a tie, since an even gap is plainest there.
fn farthest_from(patches: [Patch], segment: Segment, limit: F64) -> (Point, F64) {
  var farthest = (segment.middle(), clearance(patches, segment.middle(), limit))
  for at in segment.samples(step) {
    gap = clearance(patches, at, limit)
    if gap > farthest.1 + 0.001 { farthest = (at, gap) }
  }

  farthest
}

fn clearance(patches: [Patch], at: Point, limit: F64) -> F64 {
  var nearest = limit
  for patch in patches {
    if distance(at, patch.center) - patch.radius >= nearest { continue }
    nearest = min(nearest, polygon.distance_to(patch.corners, at))
  }

  nearest
}

// A polygon with a circle around it, by which most distances can be ruled out quickly.
type Patch { corners: List<Point>, center: Point, radius: F64 }

fn Patch.new(take corners: List<Point>) -> Patch {
  center = polygon.center(corners)
  radius = corners.map(corner => distance(corner, center)).max() else 0.0
  Patch { corners, center, radius }
}
