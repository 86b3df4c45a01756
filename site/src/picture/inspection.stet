// Draws the neighbor's magnifying glass, and her pointing hand.
import browser
import ../rules/plane { Motion, Point, point }
import ./drawing { Pen, circle, fill, follow, line, scaled_about, stroke }

const lens_radius = 30.0
const magnification = 1.8

const skin = "#f3c9a8"
const skin_edge = "#a9714f"

// The point under the middle of the lens stays where it is.
pub fn draw_glass(pen: Pen, at: Point, draw_table: fn()) {
  pen.save()
  circle(pen, at, lens_radius)
  fill(pen, "#1f4034")
  pen.clip()
  scaled_about(pen, at, magnification, () => draw_table())
  pen.restore()

  along = point(-0.71, 0.71)
  line(pen, [at + along * (lens_radius + 2.0), at + along * (lens_radius + 10.0)])
  stroke(pen, "#d8b25a", 3.4)
  line(pen, [at + along * (lens_radius + 10.0), at + along * (lens_radius + 26.0)])
  stroke(pen, "#1d1512", 6.0)
  circle(pen, at, lens_radius)
  stroke(pen, "rgb(0 0 0 / 0.4)", 4.2)
  stroke(pen, "#d8b25a", 2.6)
  pen.begin_path()
  pen.arc(at.x, at.y, lens_radius - 4.5, 3.5, 4.4)
  stroke(pen, "rgb(255 255 255 / 0.45)", 1.4)
}

// The way from a flaw to her wrist, which keeps the hand on the table and off the glass's handle.
fn inward(at: Point) -> Point {
  if at.x <= 20.0 {
    return point(0.8, if at.y > 20.0 { -0.6 } else { 0.6 })
  }

  if at.y > -60.0 { point(-0.8, -0.6) } else { point(-1.0, 0.0) }
}

// The hand is drawn with its fingertip near the origin, and its wrist along the x axis.
pub fn draw_accusation(pen: Pen, at: Point) {
  circle(pen, at, 9.0)
  stroke(pen, "white", 2.4)
  stroke(pen, "#e01b33", 1.4)

  pen.save()
  follow(pen, Motion { turn: inward(at), shift: at })
  if inward(at).x < 0.0 { pen.scale(1, -1) }
  draw_limb(pen, point(46.0, 7.0), point(55.0, 7.0), 21.0)
  for row in [17.0, 11.5, 6.0] {
    draw_limb(pen, point(32.0 + row / 4.0, row), point(42.0, row), 5.6)
  }

  draw_limb(pen, point(13.0, 0.0), point(43.0, 0.0), 6.0)
  draw_limb(pen, point(38.0, 5.0), point(50.0, 0.5), 6.2)
  line(pen, [point(12.6, 0.0), point(14.6, 0.0)])
  stroke(pen, "#b3202f", 3.4)
  draw_cuff(pen)
  pen.restore()
}

fn draw_limb(pen: Pen, from: Point, to: Point, width: F64) {
  line(pen, [from, to])
  stroke(pen, skin_edge, width + 1.0)
  stroke(pen, skin, width)
}

fn draw_cuff(pen: Pen) {
  for i in 0..5 {
    circle(pen, point(62.0, -3.0 + 5.0 * F64(i)), 3.2)
    fill(pen, "#fffaf0")
    stroke(pen, "#cbbfa8", 0.4)
  }

  pen.begin_path()
  pen.round_rect(62.0, -6.5, 15.0, 27.0, 3.0)
  fill(pen, "#7b4a8c")
  stroke(pen, "#4d2b5a", 0.6)
}
