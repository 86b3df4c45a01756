// The canvas.
import browser
import ./aim
import ./picture/guides { Aim }
import ./picture/scene { Scene }
import ./picture/textures { Textures }
import ./play
import ./pointer

// The canvas has enough pixels for a dense screen, and CSS scales it down to fit.
const pixels = 1400

live scene = Scene {
  cake: play.game.cake,
  aim: Aim { knife: aim.knife, portion: aim.portion, is_allowed: aim.refusal is none },
}

var baked: Textures? = none

pub view Board() {
  task bake {
    restart on play.game.recipe

    @baked = textures.bake(play.game.recipe, pixels)
  }

  task paint {
    restart on @scene, @baked

    await next_draw()
    pen = document.element("canvas#board").get_context("2d") else return
    scene.draw(pen, @scene, @baked else return)
  }

  <canvas
    id="board"
    width={pixels}
    height={pixels}
    role="img"
    aria-label="The cake on its plate"
    on.pointerdown={pointer.press(event)}
    on.pointermove={pointer.move(event)}
    on.pointerup={pointer.release(event)}
    on.pointercancel={pointer.cancel()}
  ></canvas>
}
