// Short ways to draw with points. Everything in this folder is drawn in millimeters.
import browser
import math { tau }
import ../rules/plane { Motion, Point }

pub type Pen = CanvasRenderingContext2D

// Adds an open line through the points to the current path.
pub fn trace(pen: Pen, points: [Point]) {
  for i, at in points {
    if i == 0 { pen.move_to(at.x, at.y) } else { pen.line_to(at.x, at.y) }
  }
}

// Makes these polygons the current path.
pub fn outline(pen: Pen, polygons: [List<Point>]) {
  pen.begin_path()
  for corners in polygons {
    trace(pen, corners)
    pen.close_path()
  }
}

pub fn line(pen: Pen, points: [Point]) {
  pen.begin_path()
  trace(pen, points)
}

pub fn circle(pen: Pen, at: Point, radius: F64) {
  pen.begin_path()
  pen.arc(at.x, at.y, radius, 0, tau)
}

pub fn oval(pen: Pen, at: Point, long: F64, short: F64, angle: F64) {
  pen.begin_path()
  pen.ellipse(at.x, at.y, long, short, angle, 0, tau)
}

pub fn fill(pen: Pen, color: Str) {
  pen.fill_style = color
  pen.fill()
}

pub fn stroke(pen: Pen, color: Str, width: F64) {
  pen.stroke_style = color
  pen.line_width = width
  pen.line_cap = :round
  pen.line_join = :round
  pen.stroke()
}

pub fn follow(pen: Pen, motion: Motion) {
  (turn, shift) = (motion.turn, motion.shift)
  pen.transform(turn.x, turn.y, -turn.y, turn.x, shift.x, shift.y)
}

// Draws something larger or smaller than it is. The point `at` stays where it is.
pub fn scaled_about(pen: Pen, at: Point, scale: F64, draw: fn()) {
  pen.save()
  pen.translate(at.x, at.y)
  pen.scale(scale, scale)
  pen.translate(-at.x, -at.y)
  draw()
  pen.restore()
}

// Wipes the canvas, and sets it up to show `reach` millimeters each way from its middle.
pub fn wipe(pen: Pen, reach: F64) {
  half = F64(pen.canvas.width) / 2.0
  pen.reset_transform()
  pen.clear_rect(0, 0, 2.0 * half, 2.0 * half)
  pen.set_transform(half / reach, 0, 0, half / reach, half, half)
}
