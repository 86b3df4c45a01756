// Paints the top of the whole cake, and the sponge inside it, once. Each piece is then filled with
// the part that it was baked with.
import browser
import math { tau }
import random { Rng }
import ../rules/piece { baked_radius }
import ../rules/plane { Point, origin, point }
import ../rules/topping { Topping, cherry_radius, icing_width }
import ./drawing { Pen, circle, fill, outline, oval, stroke, wipe }

const reach = baked_radius + 2.0

pub data Textures { top: CanvasPattern, sponge: CanvasPattern }

// This is none if the browser can't draw.
pub fn bake(recipe: Int, pixels: Int) -> Textures? {
  (top, sponge) = (try blank(pixels), try blank(pixels))
  var rng = random.new(recipe)
  paint_glaze(top, edit rng)
  paint_topping(top, Topping(recipe))
  paint_sponge(sponge, edit rng)
  Textures { top: try pattern_of(top), sponge: try pattern_of(sponge) }
}

fn blank(pixels: Int) -> Pen? {
  canvas = try document.create_element("canvas").as<HTMLCanvasElement>()
  canvas.width = pixels
  canvas.height = pixels
  pen = try canvas.get_context("2d")
  wipe(pen, reach)
  pen
}

fn pattern_of(pen: Pen) -> CanvasPattern? {
  pattern = try pen.create_pattern(pen.canvas, "repeat")
  scale = 2.0 * reach / F64(pen.canvas.width)
  pattern.set_transform(a: scale, d: scale, e: -reach, f: -reach)
  pattern
}

fn paint_glaze(pen: Pen, edit rng: Rng) {
  glaze = pen.create_radial_gradient(0, 0, 10, 0, 0, baked_radius)
  glaze.add_color_stop(0, "#8a4a1f")
  glaze.add_color_stop(0.85, "#753a17")
  glaze.add_color_stop(0.97, "#6c3414")
  glaze.add_color_stop(1, "#93592a")
  pen.fill_style = glaze
  pen.fill_rect(-reach, -reach, 2.0 * reach, 2.0 * reach)
  scatter(pen, edit rng, 900, 0.7, "rgb(214 150 74 / 0.22)")
  scatter(pen, edit rng, 700, 0.8, "rgb(40 14 4 / 0.22)")
  scatter(pen, edit rng, 190, 2.8, "rgb(48 16 12 / 0.62)")
  scatter(pen, edit rng, 70, 1.9, "rgb(226 146 42 / 0.62)")
  scatter(pen, edit rng, 40, 1.7, "rgb(112 146 56 / 0.7)")
}

fn paint_sponge(pen: Pen, edit rng: Rng) {
  pen.fill_style = "#d29a52"
  pen.fill_rect(-reach, -reach, 2.0 * reach, 2.0 * reach)
  scatter(pen, edit rng, 1700, 1.6, "#4a2013")
  scatter(pen, edit rng, 420, 1.4, "#b8322c")
  scatter(pen, edit rng, 320, 1.2, "#69852f")
}

// Strews bits of fruit, whose longest radius is `size`.
fn scatter(pen: Pen, edit rng: Rng, count: Int, size: F64, color: Str) {
  for _ in 0..count {
    at = point(2.0 * rng.float() - 1.0, 2.0 * rng.float() - 1.0) * reach
    long = size * (0.55 + 0.45 * rng.float())
    oval(pen, at, long, long * 0.62, rng.float() * tau)
    fill(pen, color)
  }
}

fn paint_topping(pen: Pen, topping: Topping) {
  outline(pen, topping.loops)
  stroke(pen, "rgb(35 12 2 / 0.4)", icing_width + 1.1)
  stroke(pen, "#e6d5b8", icing_width)
  stroke(pen, "#fffaf0", icing_width * 0.62)
  for cherry in topping.cherries { paint_cherry(pen, cherry) }
}

fn paint_cherry(pen: Pen, at: Point) {
  circle(pen, at, cherry_radius + 0.7)
  fill(pen, "rgb(35 8 2 / 0.5)")
  shine = pen.create_radial_gradient(at.x - 2.5, at.y - 3.0, 0.5, at.x, at.y, cherry_radius)
  shine.add_color_stop(0, "#ff5a5a")
  shine.add_color_stop(0.55, "#dc1430")
  shine.add_color_stop(1, "#980a22")
  pen.fill_style = shine
  circle(pen, at, cherry_radius)
  pen.fill()
  oval(pen, at + point(-3.3, -4.2), 2.3, 1.1, -0.65)
  fill(pen, "rgb(255 255 255 / 0.75)")
}
