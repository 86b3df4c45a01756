// Draws what helps the player to aim and to mend. All of it keeps its size on the screen.
import browser
import ../rules/frame { Frame }
import ../rules/knife { Knife }
import ../rules/piece { Piece }
import ../rules/plane { Line, Point, polar }
import ../rules/tabletop { table_reach }
import ./drawing { Pen, circle, fill, line, outline, scaled_about, stroke }

const gold = "#ffd166"
const ink = "#35231a"

// The knife's two handles and the knob are each drawn on a gold disc.
pub const disc_radius = 6.0

// The knife, and the portion that it would take.
pub data Aim { knife: Knife, portion: List<Piece>, is_allowed: Bool }

pub fn draw_aim(pen: Pen, aim: Aim, frame: Frame) {
  outline(pen, aim.portion.map(it => it.outline()))
  fill(pen, if aim.is_allowed { "rgb(255 209 102 / 0.5)" } else { "rgb(150 160 170 / 0.6)" })

  pen.save()
  circle(pen, frame.middle, table_reach - 4.0)
  pen.clip()
  (left, right) = aim.knife.blades()
  draw_blade(pen, left, 300.0, frame.scale())
  draw_blade(
    pen,
    right.flipped(),
    if aim.knife.shape == :wedge { 0.0 } else { 300.0 },
    frame.scale(),
  )
  pen.restore()

  for at in [aim.knife.from, aim.knife.to] {
    scaled_about(pen, at, frame.scale(), () => {
      draw_disc(pen, at)
      circle(pen, at, 1.5)
      fill(pen, ink)
    })
  }
}

fn draw_blade(pen: Pen, blade: Line, behind: F64, scale: F64) {
  along = blade.normal.perpendicular()
  line(pen, [blade.through - along * behind, blade.through + along * 300.0])
  stroke(pen, "rgb(53 35 26 / 0.75)", 0.9 * scale)
  pen.set_line_dash([2.6 * scale, 2.2 * scale])
  stroke(pen, "#fff6dc", 0.55 * scale)
  pen.set_line_dash(List<F64>())
}

// The chunk that's chosen, with the knob that turns it.
pub data Grasp { hull: List<Point>, knob: Point }

pub fn draw_grasp(pen: Pen, grasp: Grasp, frame: Frame) {
  outline(pen, [grasp.hull])
  stroke(pen, "rgb(255 209 102 / 0.85)", 0.55 * frame.scale())
  scaled_about(pen, grasp.knob, frame.scale(), () => draw_knob(pen, grasp.knob))
}

fn draw_knob(pen: Pen, at: Point) {
  draw_disc(pen, at)
  pen.begin_path()
  pen.arc(at.x, at.y, 3.0, 0.3, 5.0)
  stroke(pen, ink, 0.9)
  outline(pen, [[at + polar(5.0, 1.2), at + polar(5.0, 4.8), at + polar(5.85, 3.5)]])
  fill(pen, ink)
}

fn draw_disc(pen: Pen, at: Point) {
  circle(pen, at, disc_radius)
  fill(pen, gold)
  stroke(pen, ink, 0.8)
}
