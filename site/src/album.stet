// A picture of the cake from each year that it passed, all at one scale.
import browser
import ./board
import ./ledger { in_grams }
import ./picture/scene { draw_keepsake }
import ./rules/cake { Cake }
import ./visit

pub view Album() {
  live album = visit.game.album

  <section class="album" aria-label="Past years">
    if @album.is_empty() {
      <p>"Each year that you get away with it, the cake's picture goes here."</p>
    }
    <ol>
      for i, cake in @album key i {
        eaten_before = if i == 0 { 0 } else { Int(@album[i - 1].eaten) }
        <li>
          <Snapshot cake={cake} year={i + 1}/>
          <span>"Year {i + 1}"</span>
          <strong>{in_grams(cake.eaten - eaten_before)}</strong>
        </li>
      }
    </ol>
  </section>
}

view Snapshot(cake: Cake, year: Int) {
  var canvas: HTMLCanvasElement? = none

  task paint {
    restart on @canvas, cake, board.baked

    pen = (@canvas else return).get_context("2d") else return
    draw_keepsake(pen, cake, board.baked else return)
  }

  <canvas
    width="200"
    height="200"
    role="img"
    aria-label="The cake after year {year}"
    on.mount={@canvas = element}
  ></canvas>
}
