// Something that the neighbor could see, and how large it is.
import json { Json }
import ./plane { Point }

// The neighbor's ruler is this many millimeters long, and anything larger counts as its length.
pub const ruler = 30

pub type Tenths = Int where 0 <= it <= 10 * ruler

pub type Kind = notch | icing | cherry
pub Kind is Json

// Sizes are in whole tenths of a millimeter, so what's shown is exactly what's judged.
pub data Flaw { kind: Kind, at: Point, tenths: Tenths }
pub Flaw is Json

// The size is rounded to the nearest tenth. Whatever rounds to nothing isn't a flaw.
pub fn measured(kind: Kind, at: Point, millimeters: F64) -> Flaw? {
  tenths = (millimeters * 10.0).round().to_int_clamped(0, 10 * ruler)
  if tenths == 0 { return none }
  Flaw { kind, at, tenths }
}

pub fn worst(flaws: [Flaw]) -> Flaw? {
  claim (result is none) == flaws.is_empty()
  claim if result is some(found) {
    (any flaw in flaws { identical(flaw, found) })
      and flaws.all(flaw => flaw.tenths <= found.tenths)
  }

  flaws.max_by(flaw => flaw.tenths)
}
