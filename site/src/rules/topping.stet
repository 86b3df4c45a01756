// The icing and the cherries, where they were put on the whole cake.
import math { tau }
import random { Rng }
import ./plane { Point, Segment, origin, polar }
import ./polygon

pub const cherry_radius = 9.0
pub const icing_width = 3.0

const border_radius = 91.0
const points_per_loop = 180

// Each loop of icing is a list of points whose last one joins its first.
pub data Topping { loops: List<List<Point>>, cherries: List<Point> }

// Decorates a cake with a border, a flower, and cherries between the petals. The petals lean and
// differ in length, since a cake with a mirror line could be narrowed along it forever.
pub fn Topping.new(recipe: Int) -> Topping {
  var rng = random.new(recipe)
  flower = Flower {
    petals: F64(5 + rng.below(2)),
    start: rng.float() * tau,
    lean: 0.25 + 0.2 * rng.float(),
    long_side: rng.float() * tau,
  }

  Topping {
    loops: [piped(_ => border_radius), piped(angle => flower.radius_at(angle))],
    cherries: [origin] + flower.cherries(edit rng),
  }
}

// The stretches of each loop, in order.
pub fn Topping.icing(self) -> List<List<Segment>> { @loops.map(points => polygon.edges(points)) }

fn piped(radius_at: fn(F64) -> F64) -> List<Point> {
  var points = List<Point>()
  for i in 0..points_per_loop {
    angle = tau * F64(i) / F64(points_per_loop)
    points.push(polar(angle, radius_at(angle)))
  }

  points
}

data Flower { petals: F64, start: F64, lean: F64, long_side: F64 }

fn Flower.radius_at(self, angle: F64) -> F64 {
  phase = @petals * (angle - @start)
  47.0 + 8.0 * (phase + @lean * phase.cos()).cos() + 2.0 * (angle - @long_side).cos()
}

fn Flower.cherries(self, edit rng: Rng) -> List<Point> {
  var cherries = List<Point>()
  for petal in 0..@petals.to_int_clamped(1, 9) {
    between = @start + tau * (F64(petal) + 0.4 + 0.2 * rng.float()) / @petals
    cherries.push(polar(between, 66.0 + 8.0 * rng.float()))
  }

  cherries
}
