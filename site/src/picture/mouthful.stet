// Draws a portion being lifted out, and disappearing a bite at a time.
import browser
import math { pi }
import ../rules/piece { Piece }
import ../rules/plane { Point }
import ./drawing { Pen, trace }
import ./still_life { draw_pieces }
import ./textures { Textures }

const bites = 4.0
const tooth_radius = 3.0

// It's eaten in the direction `along`, as `progress` goes from 0 to 1.
pub data Mouthful { portion: List<Piece>, along: Point, progress: F64 }

pub fn draw_mouthful(pen: Pen, mouthful: Mouthful, textures: Textures) {
  along = mouthful.along
  extents = mouthful.portion.flat_map(it => it.outline()).map(corner => corner.dot(along))
  (near, far) = ((extents.min() else return) - 12.0, extents.max() else return)
  eaten_to = near + (far - near) * (mouthful.progress * bites).floor() / bites

  pen.save()
  pen.translate(0, -14.0 * min(mouthful.progress * 5.0, 1.0))
  clip_beyond_teeth(pen, along * eaten_to, along)
  draw_pieces(pen, mouthful.portion, textures)
  pen.restore()
}

fn clip_beyond_teeth(pen: Pen, middle: Point, along: Point) {
  across = along.perpendicular()
  facing = along.y.atan2(along.x)
  pen.begin_path()
  trace(pen, [middle + (along + across) * 400.0, middle + (along - across) * 400.0])
  for tooth in -60..=60 {
    at = middle + across * (2.0 * tooth_radius * F64(tooth))
    pen.arc(at.x, at.y, tooth_radius, facing - pi / 2.0, facing + pi / 2.0)
  }

  pen.clip()
}
