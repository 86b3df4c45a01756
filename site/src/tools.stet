// The player's controls.
import icons { Icon }
import ./aim
import ./closer
import ./hints
import ./mend
import ./play
import ./readings
import ./rules/game { smallest_portion }
import ./rules/knife { Shape, narrowest, widest }

// Each tool's usual advice is also its longest.
const how_to_aim =
  "Drag across the cake to aim. Pick a place where both sides of the cut look alike."

const how_to_push =
  "Drag a piece to close the gap, and slide it along the seam. Its gold knob turns it."

pub view Tools() {
  <section class="paper tools" aria-label="Tools">
    <div class="toolbar">
      <div class="segmented" role="group" aria-label="Tool">
        <ShapeButton shape={:strip}><Icon name={icons.rectangle_vertical}/>"Strip"</ShapeButton>
        <ShapeButton shape={:wedge}><Icon name={icons.triangle}/>"Wedge"</ShapeButton>
        <button
          aria-pressed={not aim.is_cutting}
          disabled={not play.game.is_mending()}
          on.click={aim.put_down()}
        >
          <Icon name={icons.hand}/>"Push"
        </button>
      </div>
      <button class="closer" aria-pressed={closer.is_on} on.click={closer.toggle()}>
        <Icon name={if closer.is_on { icons.check } else { icons.zoom_in }}/>"Closer"
      </button>
    </div>
    if aim.is_cutting { <Cutting/> } else { <Pushing/> }
    <p class="rehearsals-left">
      "{play.game.rehearsals_left.with_noun("rehearsal", "rehearsals")} left this year"
    </p>
  </section>
}

view ShapeButton(shape: Shape, children: view()) {
  <button
    aria-pressed={aim.is_cutting and aim.knife.shape == shape}
    disabled={not play.game.can_eat()}
    on.click={aim.choose(shape)}
  >
    children()
  </button>
}

view Cutting() {
  live width_text = match aim.knife.shape {
    :strip => "{aim.knife.width} mm"
    :wedge => "{aim.knife.wedge_degrees().to_fixed(1)}°"
  }

  <div class="width">
    <label for="width">"Width"</label>
    <input
      id="width"
      type="range"
      min={narrowest}
      max={widest}
      aria-valuetext={@width_text}
      value={Int(aim.knife.width)}
      on.keydown={if event.key.starts_with("Arrow") { event.stop_propagation() }}
      on.input={aim.set_width(value)}
    />
    <span>{@width_text}</span>
  </div>
  <p class="advice" data-longest={how_to_aim}><span>{cutting_advice()}</span></p>
  <div class="portion">
    if play.game.is_rehearsing() {
      <button class="primary" disabled={aim.refusal is not none} on.click={aim.lift_out()}>
        "Lift out {aim.grams} g"
      </button>
    } else {
      <button class="primary" disabled={aim.refusal is not none} on.click={aim.eat()}>
        "Eat {aim.grams} g"
      </button>
    }
    <button disabled={not aim.can_rehearse} on.click={aim.rehearse()}>"Rehearse"</button>
  </div>
}

fn cutting_advice() -> Text {
  room = play.game.room()
  match aim.refusal {
    some(:too_small) if aim.grams == 0 => "The knife is missing the cake. Drag a line across it."
    some(:too_small) => "That's hardly worth a fork. Take at least {smallest_portion} g."
    some(:too_large) => "Even you couldn't. You have room for {room} g this year."
    _ if has_old_flaw() => "She'll see the old flaw that's ringed in red. Cut so that you eat it."
    _ if aim.knife.shape == :wedge =>
      "Drag from the wedge's tip. It closes best if the tip is at the rim."
    _ => how_to_aim
  }
}

fn has_old_flaw() -> Bool { readings.gives_warning and not play.game.is_mending() }

view Pushing() {
  <div class="turns">
    <button on.click={mend.turn(-1.0)}><Icon name={icons.rotate_ccw}/>"Turn left"</button>
    <button on.click={mend.turn(1.0)}><Icon name={icons.rotate_cw}/>"Turn right"</button>
  </div>
  <p class="advice" data-longest={how_to_push}><span>{pushing_advice()}</span></p>
  <button class="undo" disabled={not play.can_undo} on.click={play.undo_push()}>
    <Icon name={icons.undo_2}/>"Undo"
  </button>
}

fn pushing_advice() -> Text {
  if hints.are_on and not readings.gives_warning {
    if play.game.is_rehearsing() { return "That would pass, if you did it for real." }
    return "That will pass. The neater it is, the more years it will last."
  }

  how_to_push
}
