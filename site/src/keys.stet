// The keyboard. The same keys move the knife or the chosen chunk, whichever is in hand.
import widgets/shortcuts { Command, Keys }
import ./aim
import ./closer
import ./mend
import ./play
import ./pointer
import ./rehearsal
import ./rules/plane { Point, point }

pub table Order | keys: Keys | label: Str {
  strip         | "s"        | "Cut a strip"
  wedge         | "w"        | "Cut a wedge"
  push          | "p"        | "Push the pieces"
  next_piece    | "n"        | "Choose the next piece"
  narrower      | "["        | "Narrower"
  wider         | "]"        | "Wider"
  left          | "left"     | "Move left"
  right         | "right"    | "Move right"
  up            | "up"       | "Move up"
  down          | "down"     | "Move down"
  turn_left     | "q"        | "Turn left"
  turn_right    | "e"        | "Turn right"
  undo          | "mod+z"    | "Undo a push"
  rehearse      | "r"        | "Rehearse"
  do_for_real   | "f"        | "Do it for real"
  put_back      | "b"        | "Put it back"
  closer        | "c"        | "Closer, or the whole table"
}

pub live commands = Order.all.map(id => Command { id, label: id.label, keys: id.keys })

// The other keys wait until a drag is over.
live commands_in_drag = @commands.filter(it => it.id is :do_for_real | :put_back)

var listener = shortcuts.Listener()

pub fn press(event: KeyEvent) {
  if play.game.stage != :carving { return }
  if event.key == "Escape" { pointer.cancel() }
  if pointer.is_dragging and scrolls_page(event.key) { event.prevent_default() }
  offered = if pointer.is_dragging { @commands_in_drag } else { @commands }
  order = @listener.press(event, offered) else return

  // A key that's held down mustn't make the picture flicker.
  if order != :closer or not event.repeat { run(order) }
}

fn scrolls_page(key: Str) -> Bool {
  key.starts_with("Arrow") or key is "PageUp" | "PageDown" | "Home" | "End" | " "
}

fn run(order: Order) {
  match order {
    :strip => aim.choose(:strip)
    :wedge => aim.choose(:wedge)
    :push => aim.put_down()
    :next_piece => mend.choose(mend.chosen + 1)
    :narrower => aim.set_width(aim.knife.width - 1)
    :wider => aim.set_width(aim.knife.width + 1)
    :left => nudge(point(-1.0, 0.0))
    :right => nudge(point(1.0, 0.0))
    :up => nudge(point(0.0, -1.0))
    :down => nudge(point(0.0, 1.0))
    :turn_left => turn(-1.0)
    :turn_right => turn(1.0)
    :undo => play.undo_push()
    :rehearse => aim.rehearse()
    :do_for_real => rehearsal.do_for_real()
    :put_back => rehearsal.put_back()
    :closer => closer.toggle()
  }
}

fn nudge(shift: Point) {
  if aim.is_cutting { aim.carry(aim.knife, shift) } else { mend.nudge(shift) }
}

fn turn(degrees: F64) {
  if aim.is_cutting { aim.turn(degrees) } else { mend.turn(degrees) }
}
