import ./cake { Cake }
import ./flaw { Flaw, worst }
import ./knife { Knife, Shape, Width }
import ./plane { Point, point, polar, slide }
import ./polygon

// A strip from top to bottom, with its middle at x.
pub fn upright_strip(x: F64, width: Width) -> Knife {
  Knife { shape: :strip, from: point(x, -120.0), to: point(x, 120.0), width }
}

// Any cut at all, in whole numbers that a test can generate.
pub data Stroke { shape: Shape, x: i8, y: i8, degrees: i16, width: Width }

pub fn Stroke.knife(self) -> Knife {
  from = point(F64(@x), F64(@y))
  Knife { shape: @shape, from, to: from + polar(F64(@degrees).to_radians(), 50.0), width: @width }
}

// Cuts an upright strip from a new cake, and slides the right-hand chunk from where it was.
pub fn strip_and_slide(x: F64, width: Width, right: F64, down: F64) -> Cake {
  var cake = Cake().cut(upright_strip(x, width)).rest
  cake.move(0, slide(point(right, down)))
  cake
}

// A closed seam at x = -10, and then a sliver 0.8 mm thick with a gap of 20 mm beyond it.
pub fn with_sliver() -> Cake {
  strip_and_slide(-8.0, 4, -4.0, 0.0).matured().cut(upright_strip(0.8, 20)).rest
}

pub fn worst_size(flaws: [Flaw]) -> Int { worst(flaws)?.tenths else 0 }

// The chunk that's drawn at a point. That's a top, or else the side that hangs from the nearest
// edge above the point, for 9 mm.
pub fn painted_at(cake: Cake, at: Point) -> Int? {
  var found: Int? = none, nearest = 9.0
  for index, chunk in cake.chunks {
    for corners in chunk.pieces.map(it => it.outline()) {
      if polygon.contains(corners, at) { return index }
      for edge in polygon.edges(corners) {
        if (edge.from.x < at.x) == (edge.to.x < at.x) { continue }
        above = edge.from.mix(edge.to, (at.x - edge.from.x) / (edge.to.x - edge.from.x))
        if 0.0 <= at.y - above.y < nearest {
          found = index
          nearest = at.y - above.y
        }
      }
    }
  }

  found
}
