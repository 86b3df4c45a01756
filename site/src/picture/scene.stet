// Everything that's on the table at one moment.
import browser
import ../rules/cake { Cake }
import ../rules/frame { Frame }
import ../rules/plane { Point }
import ./drawing { Pen, wipe }
import ./guides { Aim, Grasp, draw_aim, draw_grasp }
import ./inspection { draw_accusation, draw_glass }
import ./marks { Mark, draw_marks }
import ./mouthful { Mouthful, draw_mouthful }
import ./still_life { draw_pieces, draw_plate }
import ./textures { Textures }

pub data Scene {
  frame: Frame,
  cake: Cake,
  aim: Aim?,
  grasp: Grasp?,
  marks: List<Mark>,
  mouthful: Mouthful?,
  glass: Point?,
  accused: Point?,
}

pub fn draw(pen: Pen, scene: Scene, textures: Textures) {
  frame = scene.frame
  wipe(pen, frame.reach)
  pen.translate(-frame.middle.x, -frame.middle.y)
  draw_table(pen, scene, textures)
  if scene.grasp is some(grasp) { draw_grasp(pen, grasp, frame) }
  if scene.aim is some(aim) { draw_aim(pen, aim, frame) }
  draw_marks(pen, scene.marks, frame)
  if scene.mouthful is some(bite) { draw_mouthful(pen, bite, textures) }
  if scene.glass is some(at) { draw_glass(pen, at, () => draw_table(pen, scene, textures)) }
  if scene.accused is some(at) { draw_accusation(pen, at) }
}

fn draw_table(pen: Pen, scene: Scene, textures: Textures) {
  draw_plate(pen)
  draw_pieces(pen, scene.cake.pieces(), textures)
}

// The cake by itself, in the middle of a small canvas.
pub fn draw_keepsake(pen: Pen, cake: Cake, textures: Textures) {
  wipe(pen, 114.0)
  pen.translate(-cake.center().x, -cake.center().y - 4.0)
  draw_pieces(pen, cake.pieces(), textures)
}
