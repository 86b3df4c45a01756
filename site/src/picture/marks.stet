// Rings the flaws that matter, says how large they are, and points to those that are out of sight.
import browser
import ../rules/arrows { arrow_to }
import ../rules/frame { Frame }
import ../rules/plane { Motion, Point, point }
import ./drawing { Pen, circle, fill, outline, scaled_about, stroke }

const ring_radius = 7.5

// A flaw that isn't fatal will be next year.
pub data Mark { at: Point, label: Text, is_fatal: Bool }

fn Mark.color(self) -> Str {
  if @is_fatal { "#e01b33" } else { "#ffb020" }
}

// The arrows come last, so that no label covers one.
pub fn draw_marks(pen: Pen, marks: [Mark], frame: Frame) {
  for mark in marks { draw_mark(pen, mark, frame) }

  var arrows = List<Point>()
  for mark in marks {
    at = arrow_to(frame, mark.at, arrows) else continue
    scaled_about(pen, at, frame.scale(), () => draw_arrow(pen, at, mark))
    arrows.push(at)
  }
}

fn draw_arrow(pen: Pen, at: Point, mark: Mark) {
  half = [point(6.0, 0.0), point(-1.0, 5.0), point(-1.0, 2.0), point(-6.0, 2.0)]
  corners = half + half.reversed().map(it => point(it.x, -it.y))
  place = Motion { turn: (mark.at - at).normalize_or_zero(), shift: at }
  outline(pen, [corners.map(it => place.apply(it))])
  stroke(pen, "rgb(255 255 255 / 0.9)", 1.8)
  fill(pen, mark.color())
}

// A mark keeps its size on the screen. If its ring is out of sight, its label is left out too,
// since the end of "10.0 mm" would read as "0.0 mm".
fn draw_mark(pen: Pen, mark: Mark, frame: Frame) {
  if not frame.shows(mark.at, ring_radius) { return }
  room = (frame.middle.x + frame.reach - mark.at.x) / frame.scale()
  scaled_about(pen, mark.at, frame.scale(), () => draw_ring_and_label(pen, mark, room))
}

fn draw_ring_and_label(pen: Pen, mark: Mark, room_on_right: F64) {
  color = mark.color()
  circle(pen, mark.at, ring_radius)
  stroke(pen, "rgb(255 255 255 / 0.9)", 2.0)
  stroke(pen, color, 1.1)

  // The label goes on whichever side has room for it.
  pen.font = "600 5px system-ui, sans-serif"
  width = pen.measure_text(mark.label).width + 4.5
  offset = ring_radius + 1.5 + width / 2.0
  has_room = offset + width / 2.0 < room_on_right
  middle = mark.at + point(if has_room { offset } else { -offset }, 0.0)
  pen.begin_path()
  pen.round_rect(middle.x - width / 2.0, middle.y - 4.0, width, 8.0, 4.0)
  fill(pen, "#fffaf0")
  stroke(pen, color, 0.6)
  pen.fill_style = if mark.is_fatal { "#b3202f" } else { "#7a4a00" }
  pen.text_align = :center
  pen.text_baseline = :middle
  pen.fill_text(mark.label, middle.x, middle.y + 0.3)
}
