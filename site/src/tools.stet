// The player's controls.
import ./aim
import ./play
import ./rules/game { appetite, smallest_portion }
import ./rules/knife { Shape, narrowest, widest }

pub view Tools() {
  <section class="paper tools" aria-label="Tools">
    <div class="segmented" role="group" aria-label="Tool">
      <ShapeButton shape={:strip} label="Strip"/>
      <ShapeButton shape={:wedge} label="Wedge"/>
    </div>
    <Cutting/>
  </section>
}

view ShapeButton(shape: Shape, label: Str) {
  <button aria-pressed={aim.knife.shape == shape} on.click={aim.choose(shape)}>{label}</button>
}

view Cutting() {
  live width_text = match aim.knife.shape {
    :strip => "{aim.knife.width} mm"
    :wedge => "{aim.knife.wedge_degrees().to_fixed(1)}°"
  }

  <div class="width">
    <label for="width">"Width"</label>
    <input
      id="width"
      type="range"
      min={narrowest}
      max={widest}
      aria-valuetext={@width_text}
      value={Int(aim.knife.width)}
      on.input={aim.set_width(value)}
    />
    <span>{@width_text}</span>
  </div>
  <p class="hint">{cutting_hint()}</p>
  <button class="primary" disabled={aim.refusal is not none} on.click={aim.eat()}>
    "Eat {aim.grams} g"
  </button>
}

fn cutting_hint() -> Text {
  room = appetite - play.game.helping()
  match aim.refusal {
    some(:too_small) if aim.grams == 0 => "The knife is missing the cake. Drag a line across it."
    some(:too_small) => "That's hardly worth a fork. Take at least {smallest_portion} g."
    some(:too_large) => "Even you couldn't. You have room for {room} g this year."
    _ if aim.knife.shape == :wedge =>
      "Drag from the wedge's tip. It closes best if the tip is at the rim."
    _ => "Drag across the cake to aim. Pick a place where both sides of the cut look alike."
  }
}
