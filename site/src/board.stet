// The canvas.
import browser
import ./aim
import ./mend
import ./picture/guides { Aim, Grasp }
import ./picture/marks { Mark }
import ./picture/scene { Scene }
import ./picture/textures { Textures }
import ./play
import ./pointer
import ./readings { in_millimeters, risk_of }
import ./rules/frame { whole_table }
import ./visit

// The canvas has enough pixels for a dense screen, and CSS scales it down to fit.
const pixels = 1400

live scene = Scene {
  frame: pointer.frame,
  cake: mend.cake,
  aim: shown_aim(),
  grasp: shown_grasp(),
  marks: shown_marks(),
  mouthful: aim.mouthful,
  glass: visit.glass,
  accused: if visit.phase is :caught(flaw) { flaw.at } else { none },
}

fn shown_aim() -> Aim? {
  if not aim.is_cutting { return none }
  Aim { knife: aim.knife, portion: aim.portion, is_allowed: aim.refusal is none }
}

fn shown_grasp() -> Grasp? {
  if aim.is_cutting or not play.game.is_mending() { return none }
  Grasp { hull: mend.cake.chunks[mend.chosen].hull(), handle: mend.turn_handle }
}

fn shown_marks() -> List<Mark> {
  if not readings.are_shown or visit.phase != :carving or aim.mouthful is not none { return [] }
  readings.marks.map(it => Mark {
    at: it.at,
    label: in_millimeters(it.tenths),
    is_fatal: risk_of(it.tenths) == :now,
  })
}

pub var baked: Textures? = none

pub view Board() {
  task bake {
    restart on play.game.recipe

    @baked = textures.bake(play.game.recipe, pixels)
  }

  task paint {
    restart on @scene, @baked

    await next_draw()
    pen = document.element("canvas#board").get_context("2d") else return
    scene.draw(pen, @scene, @baked else return)
  }

  <canvas
    id="board"
    width={pixels}
    height={pixels}
    role="img"
    aria-label="The {if play.game.is_rehearsing() { "rehearsed " } else { "" }}cake on its plate"
    class.rehearsed={play.game.is_rehearsing()}
    class.close={pointer.frame != whole_table}
    style.cursor={pointer.cursor}
    on.pointerdown={pointer.press(event)}
    on.pointermove={pointer.move(event)}
    on.pointerup={pointer.release(event)}
    on.pointercancel={pointer.cancel()}
    on.wheel={if pointer.is_dragging { event.prevent_default() }}
  ></canvas>
}
