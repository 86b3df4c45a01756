// The worst flaw of each kind, beside the neighbor's tolerance.
import ./hints
import ./play
import ./readings { in_millimeters }
import ./rules/flaw { Kind }

table label_of(kind: Kind) -> Str {
  :notch  => "Notches"
  :icing  => "Icing"
  :cherry => "Cherries"
}

pub view Gauges() {
  <div class="tolerance">
    <span>"She overlooks up to " <strong>{in_millimeters(play.game.tolerance())}</strong></span>
    <label>
      <input
        type="checkbox"
        role="switch"
        checked={hints.are_on}
        on.change={hints.switch(checked)}
      />
      "Hints"
    </label>
  </div>
  <ul class="gauges">
    for kind in Kind.all { <Gauge kind={kind}/> }
  </ul>
}

// The tolerance is halfway along the bar.
view Gauge(kind: Kind) {
  live tenths = if hints.are_on { Int(readings.worst_of(kind)?.tenths else 0) } else { 0 }
  live risk = readings.risk_of(@tenths)

  <li class="gauge risk-{@risk.name}">
    <span>{label_of(kind)}</span>
    <div class="bar">
      <div style.width="{min(50 * @tenths / play.game.tolerance(), 100)}%"></div>
    </div>
    <span class="size">
      if hints.are_on { {in_millimeters(@tenths)} } else { "?" }
    </span>
    <span class="sr-only">{@risk.note}</span>
  </li>
}
