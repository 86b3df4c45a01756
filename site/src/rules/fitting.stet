// Where a chunk ends up when it's pushed. It can't enter another chunk or leave the table, and a
// flat face that comes close to another one settles against it.
import ./cake { Cake }
import ./knife { Knife }
import ./plane { Motion, Point, Segment, angle_between, point, slide, turn_about }
import ./polygon

// The table is a square that reaches this far each way from the middle of the plate.
pub const table_reach = 140.0

// A handle that's within this is wholly on the table.
const handle_reach = table_reach - 8.0

// The nearest place where a handle can be.
pub fn within_reach(at: Point) -> Point { at.map(it => it.clamp(-handle_reach, handle_reach)) }

// The part of a stroke where the handles can be, if there is one. It's on the same line.
pub fn part_within_reach(stroke: Segment) -> Segment? {
  square = [point(-1.0, -1.0), point(1.0, -1.0), point(1.0, 1.0), point(-1.0, 1.0)]
  polygon.part_inside(square.map(corner => corner * handle_reach), stroke)
}

// Moves the knife without turning it. At the table's edge, its far handle gives way along its line.
pub fn carried(knife: Knife, shift: Point) -> Knife {
  (from, span) = (within_reach(knife.from + shift), knife.to - knife.from)
  room = within_reach(from + span) - from
  var share = 1.0
  for (fits, wanted) in [(room.x, span.x), (room.y, span.y)] {
    if wanted.abs() > 1e-6 { share = min(share, fits / wanted) }
  }

  Knife { ..knife, from, to: from + span * share }
}

// The crust's edges are shorter than this, so only a cut counts as a face.
const shortest_face = 12.0

// Two faces that are farther apart than this, or farther through each other, don't interact.
const face_range = 40.0

// How near two faces have to be to snap together. A key's is less than one of its steps, or it
// could never pull a chunk away.
pub table Grip | snap_distance: F64 | snap_degrees: F64 {
  hand         | 3.0                | 2.5
  key          | 0.4                | 0.6
}

// The motion near `wanted` that the chunk can really make, or none if there's no room there.
pub fn settle(cake: Cake, index: Int, wanted: Motion, grip: Grip) -> Motion? {
  var others = cake.chunks.map(chunk => chunk.hull())
  hull = others.remove(index)
  var motion = wanted.then(snap(placed(hull, wanted), others, grip))

  // Leaving one obstacle can mean entering another, so this takes a few rounds.
  for _ in 0..12 {
    shift = escape(placed(hull, motion), others) else return motion
    motion = motion.then(slide(shift))
  }

  none
}

fn placed(hull: [Point], motion: Motion) -> List<Point> { hull.map(corner => motion.apply(corner)) }

// The shift that gets a hull clear of the first thing that's in its way, if anything is.
fn escape(hull: [Point], others: [List<Point>]) -> Point? {
  for other in others {
    if polygon.way_out(hull, other) is some(shift) { return shift }
  }

  farthest = try hull.map(overhang).max_by(it => it.length_squared())
  if farthest.length() > 1e-6 { -farthest } else { none }
}

fn overhang(at: Point) -> Point {
  at - point(at.x.clamp(-table_reach, table_reach), at.y.clamp(-table_reach, table_reach))
}

// One of the moving chunk's faces, and a face that it's nearly parallel to.
data Meeting { face: Segment, wall: Segment }

fn Meeting.gap(self) -> F64 { @wall.line().height_of(@face.middle()) }
fn Meeting.angle(self) -> F64 { angle_between(@face.direction(), -@wall.direction()) }

fn Meeting.is_face_to_face(self, grip: Grip) -> Bool {
  offset = (@face.middle() - @wall.middle()).dot(@wall.direction()).abs()
  @angle().to_degrees().abs() <= grip.snap_degrees
    and @gap().abs() <= face_range
    and offset < (@face.length() + @wall.length()) / 2.0
}

// Turns the hull parallel to the nearest face across from it, and closes the gap if it's small.
fn snap(hull: [Point], others: [List<Point>], grip: Grip) -> Motion {
  walls = others.flat_map(other => faces(other))
  meetings = faces(hull).flat_map(face => walls.map(wall => Meeting { face, wall }))
  nearest = meetings.filter(it => it.is_face_to_face(grip)).min_by(it => it.gap().abs())
  meeting = nearest else return Motion {}

  parallel = turn_about(meeting.face.middle(), meeting.angle())
  if meeting.gap() > grip.snap_distance { return parallel }
  parallel.then(slide(meeting.wall.line().normal * -meeting.gap()))
}

fn faces(hull: [Point]) -> List<Segment> {
  polygon.edges(hull).filter(edge => edge.length() >= shortest_face)
}
