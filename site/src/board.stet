// The canvas.
import browser
import page
import ./aim
import ./hints
import ./mend
import ./picture/guides { Aim, Grasp }
import ./picture/marks { Mark }
import ./picture/scene { Scene }
import ./picture/textures { Textures }
import ./play
import ./pointer
import ./readings { in_millimeters, risk_of }
import ./rules/frame { whole_table }
import ./rules/plane { Point }
import ./rules/scrolling { top_to_show }
import ./visit

// The canvas has enough pixels for a dense screen, and CSS scales it down to fit.
const pixels = 1400

live scene = Scene {
  frame: pointer.frame,
  cake: mend.cake,
  aim: shown_aim(),
  grasp: shown_grasp(),
  marks: shown_marks(),
  mouthful: aim.mouthful,
  glass: visit.glass,
  accused: if visit.phase is :caught(flaw) { flaw.at } else { none },
}

fn shown_aim() -> Aim? {
  if not aim.is_cutting { return none }
  Aim { knife: aim.knife, portion: aim.portion, is_allowed: aim.refusal is none }
}

fn shown_grasp() -> Grasp? {
  if aim.is_cutting or not play.game.is_mending() { return none }
  Grasp { hull: mend.cake.chunks[mend.chosen].hull(), knob: mend.knob }
}

fn shown_marks() -> List<Mark> {
  if not hints.are_on or visit.phase != :carving or aim.mouthful is not none { return [] }
  readings.marks.map(it => Mark {
    at: it.at,
    label: in_millimeters(it.tenths),
    is_fatal: risk_of(it.tenths) == :now,
  })
}

// Scrolls the picture onto the screen, or the part around this place if it's too tall for that.
fn bring_into_view(at: Point) {
  picture = page.rect("#board") else return
  down = whole_table.spot_of(at).y * picture.height
  top = top_to_show(down, picture.y, picture.height, F64(Window.size().1))
  window.scroll_by(top: picture.y - top, behavior: :instant)
}

pub var baked: Textures? = none

pub view Board() {
  task bake {
    restart on play.game.recipe

    @baked = textures.bake(play.game.recipe, pixels)
  }

  task paint {
    restart on @scene, @baked

    await next_draw()
    pen = document.element("canvas#board").get_context("2d") else return
    scene.draw(pen, @scene, @baked else return)
  }

  // This waits for her verdict to be drawn, since its button takes the focus and scrolls the page.
  task show_her_looking {
    run while visit.phase != :carving
    restart on visit.phase

    await next_draw()
    bring_into_view(@scene.accused else mend.cake.center())
  }

  <canvas
    id="board"
    width={pixels}
    height={pixels}
    role="img"
    aria-label="The {if play.game.is_rehearsing() { "rehearsed " } else { "" }}cake on its plate"
    class.rehearsed={play.game.is_rehearsing()}
    class.close={pointer.frame != whole_table}
    class.handed-back={visit.phase != :carving}
    style.cursor={pointer.cursor}
    on.pointerdown={pointer.press(event)}
    on.pointermove={pointer.move(event)}
    on.pointerup={pointer.release(event)}
    on.pointercancel={pointer.cancel()}
    on.wheel={if pointer.is_dragging { event.prevent_default() }}
  ></canvas>
}
