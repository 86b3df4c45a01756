import ./cake { Cake }
import ./flaw { Flaw, worst }
import ./knife { Knife, Shape, Width }
import ./plane { Point, point, polar, slide }
import ./polygon

// A strip from top to bottom, with its middle at x.
pub fn upright_strip(x: F64, width: Width) -> Knife {
  Knife { shape: :strip, from: point(x, -120.0), to: point(x, 120.0), width }
}

// Any cut at all, in whole numbers that a test can generate.
pub data Stroke { shape: Shape, x: i8, y: i8, degrees: i16, width: Width }

pub fn Stroke.knife(self) -> Knife {
  from = point(F64(@x), F64(@y))
  Knife { shape: @shape, from, to: from + polar(F64(@degrees).to_radians(), 50.0), width: @width }
}

// Cuts an upright strip from a new cake, and slides the right-hand chunk from where it was.
pub fn strip_and_slide(x: F64, width: Width, right: F64, down: F64) -> Cake {
  var cake = Cake().cut(upright_strip(x, width)).rest
  cake.move(0, slide(point(right, down)))
  cake
}

pub fn worst_size(flaws: [Flaw]) -> Int { worst(flaws)?.tenths else 0 }

// The chunk that's drawn at a point. A cake looks like a stack of thin layers, each a little
// farther down the screen than the one on top of it, and this finds the first that covers the point.
pub fn painted_at(cake: Cake, at: Point) -> Int? {
  outlines = cake.chunks.map(chunk => chunk.pieces.map(it => it.outline()))
  for tenths in 0..=90 {
    on_top = at - point(0.0, F64(tenths) / 10.0)
    found = outlines.find_where(all => all.any(it => polygon.contains(it, on_top)))
    if found is not none { return found }
  }

  none
}
