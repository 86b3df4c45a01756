import ./knife { Knife, Shape, Width }
import ./plane { point, polar }

// A strip from top to bottom, with its middle at x.
pub fn upright_strip(x: F64, width: Width) -> Knife {
  Knife { shape: :strip, from: point(x, -120.0), to: point(x, 120.0), width }
}

// Any cut at all, in whole numbers that a test can generate.
pub data Stroke { shape: Shape, x: i8, y: i8, degrees: i16, width: Width }

pub fn Stroke.knife(self) -> Knife {
  from = point(F64(@x), F64(@y))
  Knife { shape: @shape, from, to: from + polar(F64(@degrees).to_radians(), 50.0), width: @width }
}
