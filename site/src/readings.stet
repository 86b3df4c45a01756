// What the neighbor would make of the cake as it lies now.
import ./hints
import ./mend
import ./play
import ./rules/flaw { Flaw, Kind, ruler, worst }
import ./rules/neighbor
import ./rules/plane { distance }

// Marks that are closer than this, in millimeters, would cover each other.
const mark_spacing = 22.0

pub table Risk | note: Str {
  safe         | ""
  next_year    | "Won't pass next year"
  now          | "She'll see it"
}

live flaws = neighbor.inspect(mend.cake, play.game.recipe)

// Whether the hints say that she would object.
pub live gives_warning =
  hints.are_on and neighbor.objection(@flaws, play.game.tolerance()) is not none

// The flaws that are worth marking, the worst first.
pub live marks = spaced_out(@flaws.filter(it => risk_of(it.tenths) != :safe))

pub fn worst_of(kind: Kind) -> Flaw? { worst(@flaws.filter(it => it.kind == kind)) }

pub fn risk_of(tenths: Int) -> Risk {
  if tenths > play.game.tolerance() { return :now }
  if tenths > neighbor.tolerance(play.game.year() + 1) { :next_year } else { :safe }
}

fn spaced_out(candidates: [Flaw]) -> List<Flaw> {
  var kept = List<Flaw>()
  for candidate in candidates.sorted_by(it => -Int(it.tenths)) {
    if kept.all(other => distance(other.at, candidate.at) > mark_spacing) { kept.push(candidate) }
  }

  kept
}

pub fn in_millimeters(tenths: Int) -> Text {
  if tenths >= 10 * ruler { "{ruler}+ mm" } else { "{tenths / 10}.{tenths % 10} mm" }
}
