// Draws the plate, and pieces of cake on it.
import browser
import math { tau }
import ../rules/piece { Piece, baked_radius, is_crust }
import ../rules/plane { Point, point, polar }
import ../rules/polygon
import ./drawing { Pen, circle, fill, follow, outline, oval, stroke }
import ./textures { Textures }

// The cake is seen from a little in front, so its base is this far down the screen from its top.
pub const drop = point(0.0, 9.0)

const plate_radius = 128.0
const plate_center = point(0.0, 5.0)

pub fn draw_plate(pen: Pen) {
  for spread in [5.0, 3.2, 1.6] {
    circle(pen, plate_center + point(0.0, 1.8), plate_radius + spread)
    fill(pen, "rgb(0 10 5 / 0.14)")
  }

  circle(pen, plate_center, plate_radius)
  fill(pen, "#fbf7ee")
  circle(pen, plate_center, plate_radius - 1.6)
  stroke(pen, "#c9a24d", 1.1)
  circle(pen, plate_center, plate_radius - 15.0)
  fill(pen, "#efe8d9")
  stroke(pen, "#dfd5c0", 0.8)

  // The cake left this ring when it was whole.
  circle(pen, drop, baked_radius - 0.5)
  stroke(pen, "rgb(170 120 50 / 0.2)", 1.2)
  for i in 0..16 { draw_holly(pen, tau * F64(i) / 16.0) }
}

fn draw_holly(pen: Pen, angle: F64) {
  radius = plate_radius - 8.5
  for side in [-1.0, 1.0] {
    oval(
      pen,
      plate_center + polar(angle + side * 0.042, radius),
      3.6,
      1.5,
      angle + tau / 4.0 + side * 0.3,
    )
    fill(pen, "#7fa58a")
  }

  circle(pen, plate_center + polar(angle, radius + 0.6), 1.3)
  fill(pen, "#cf6a66")
}

// The pieces are all the same height, so no side can hide a top.
pub fn draw_pieces(pen: Pen, pieces: [Piece], textures: Textures) {
  outline(pen, pieces.map(it => it.outline().map(corner => corner + drop)))
  stroke(pen, "rgb(70 40 10 / 0.1)", 6.0)
  stroke(pen, "rgb(70 40 10 / 0.16)", 2.6)
  draw_sides(pen, pieces, textures)
  for part in pieces { draw_top(pen, part, textures) }
}

fn draw_sides(pen: Pen, pieces: [Piece], textures: Textures) {
  var crusts = List<List<Point>>(), faces = List<List<Point>>()
  for part in pieces {
    for baked_edge in polygon.edges(part.shape) {
      edge = part.place.apply_to_segment(baked_edge)
      if edge.line().normal.y <= 0.0 { continue }
      edit sides = if is_crust(baked_edge) { crusts } else { faces }
      sides.push([edge.from, edge.to, edge.to + drop, edge.from + drop])
    }
  }

  pen.fill_style = textures.sponge
  outline(pen, faces + crusts)
  pen.fill()
  outline(pen, crusts)
  fill(pen, "rgb(52 21 7 / 0.84)")
}

fn draw_top(pen: Pen, part: Piece, textures: Textures) {
  pen.save()
  follow(pen, part.place)
  outline(pen, [part.shape])
  pen.fill_style = textures.top
  pen.fill()
  stroke(pen, "rgb(38 14 4 / 0.45)", 0.3)
  pen.restore()
}
