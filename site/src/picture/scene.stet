// Everything that's on the table at one moment.
import browser
import ../rules/cake { Cake }
import ../rules/fitting { table_reach }
import ./drawing { Pen, start_over }
import ./guides { Aim, Grasp, draw_aim, draw_grasp }
import ./marks { Mark, draw_mark }
import ./still_life { draw_pieces, draw_plate }
import ./textures { Textures }

pub data Scene { cake: Cake, aim: Aim?, grasp: Grasp?, marks: List<Mark> }

pub fn draw(pen: Pen, scene: Scene, textures: Textures) {
  start_over(pen, table_reach)
  draw_plate(pen)
  draw_pieces(pen, scene.cake.pieces(), textures)
  if scene.grasp is some(grasp) { draw_grasp(pen, grasp) }
  if scene.aim is some(aim) { draw_aim(pen, aim) }
  for mark in scene.marks { draw_mark(pen, mark) }
}
