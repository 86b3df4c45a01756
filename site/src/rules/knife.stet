// The two cuts that free a portion.
import json { Json }
import ./plane { Line, Motion, Point, Segment, point }
import ./tabletop { within_reach }

pub type Shape = strip | wedge
pub Shape is Json

pub const narrowest = 3
pub const widest = 30
pub type Width = Int where narrowest <= it <= widest

// A wedge is as wide as a strip at this distance from its tip, so that the two weigh about the
// same.
const wedge_reach = 100.0

// The portion runs along the line through `from` and `to`, and on past them across the whole cake.
// A wedge has its tip at `from`.
pub data Knife { shape: Shape, from: Point, to: Point, width: Width }
pub Knife is Json

// The portion is what's behind both of these lines.
pub fn Knife.blades(self) -> (Line, Line) {
  along = (@to - @from).normalize() else point(0.0, 1.0)
  right = along.perpendicular()
  match @shape {
    :strip => {
      middle = Line { through: @from, normal: right }
      (middle.flipped().advanced(F64(@width) / 2.0), middle.advanced(F64(@width) / 2.0))
    }
    :wedge => {
      (ahead, aside) = (along * wedge_reach, right * (F64(@width) / 2.0))
      (
        Segment { from: @from, to: @from + ahead - aside }.line(),
        Segment { from: @from, to: @from + ahead + aside }.line().flipped(),
      )
    }
  }
}

pub fn Knife.wedge_degrees(self) -> F64 {
  2.0 * (F64(@width) / 2.0 / wedge_reach).atan().to_degrees()
}

pub fn Knife.moved(self, motion: Motion) -> Knife {
  Knife { ..self, from: motion.apply(@from), to: motion.apply(@to) }
}

// Moves the knife without turning it. At the table's edge, its far handle gives way along its line.
pub fn Knife.carried(self, shift: Point) -> Knife {
  (from, span) = (within_reach(@from + shift), @to - @from)
  room = within_reach(from + span) - from
  var share = 1.0
  for (fits, wanted) in [(room.x, span.x), (room.y, span.y)] {
    if wanted.abs() > 1e-6 { share = min(share, fits / wanted) }
  }

  Knife { ..self, from, to: from + span * share }
}
