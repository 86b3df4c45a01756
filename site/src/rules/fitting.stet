// Where a chunk ends up when it's pushed. It can't enter another chunk or leave the table, and a
// flat face that comes close to another one settles against it.
import ./cake { Cake }
import ./plane { Motion, Point, Segment, angle_between, point, slide, turn_about }
import ./polygon
import ./tabletop { table_reach }

// The crust's edges are shorter than this, so only a cut counts as a face.
const shortest_face = 12.0

// Two faces that are farther apart than this, or farther through each other, don't interact.
const face_range = 40.0

// How near two faces have to be to snap together. A key's is less than one of its steps, or it
// could never pull a chunk away.
pub table Grip | snap_distance: F64 | snap_degrees: F64 {
  hand         | 3.0                | 2.5
  key          | 0.4                | 0.6
}

// The motion near `wanted` that the chunk can really make, or none if there's no room there.
pub fn settle(cake: Cake, index: Int, wanted: Motion, grip: Grip) -> Motion? {
  var others = cake.chunks.map(chunk => chunk.hull())
  hull = others.remove(index)
  var motion = wanted.then(snap(placed(hull, wanted), others, grip))

  // Leaving one obstacle can mean entering another, so this takes a few rounds.
  for _ in 0..12 {
    shift = escape(placed(hull, motion), others) else return motion
    motion = motion.then(slide(shift))
  }

  none
}

fn placed(hull: [Point], motion: Motion) -> List<Point> { hull.map(corner => motion.apply(corner)) }

// The shift that gets a hull clear of the first thing that's in its way, if anything is.
fn escape(hull: [Point], others: [List<Point>]) -> Point? {
  for other in others {
    if polygon.way_out(hull, other) is some(shift) { return shift }
  }

  farthest = try hull.map(overhang).max_by(it => it.length_squared())
  if farthest.length() > 1e-6 { -farthest } else { none }
}

fn overhang(at: Point) -> Point {
  at - point(at.x.clamp(-table_reach, table_reach), at.y.clamp(-table_reach, table_reach))
}

// One of the moving chunk's faces, and a face that it's nearly parallel to.
data Meeting { face: Segment, wall: Segment }

fn Meeting.gap(self) -> F64 { @wall.line().height_of(@face.middle()) }
fn Meeting.angle(self) -> F64 { angle_between(@face.direction(), -@wall.direction()) }

fn Meeting.is_face_to_face(self, grip: Grip) -> Bool {
  offset = (@face.middle() - @wall.middle()).dot(@wall.direction()).abs()
  @angle().to_degrees().abs() <= grip.snap_degrees
    and @gap().abs() <= face_range
    and offset < (@face.length() + @wall.length()) / 2.0
}

// Turns the hull parallel to the nearest face across from it, and closes the gap if it's small.
fn snap(hull: [Point], others: [List<Point>], grip: Grip) -> Motion {
  walls = others.flat_map(other => faces(other))
  meetings = faces(hull).flat_map(face => walls.map(wall => Meeting { face, wall }))
  nearest = meetings.filter(it => it.is_face_to_face(grip)).min_by(it => it.gap().abs())
  meeting = nearest else return Motion {}

  parallel = turn_about(meeting.face.middle(), meeting.angle())
  if meeting.gap() > grip.snap_distance { return parallel }
  parallel.then(slide(meeting.wall.line().normal * -meeting.gap()))
}

fn faces(hull: [Point]) -> List<Segment> {
  polygon.edges(hull).filter(edge => edge.length() >= shortest_face)
}
