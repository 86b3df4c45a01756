// Mrs. Pruitt, whose spectacles grow with the years.
import ./remarks { remark }
import ./visit

table Mood | mouth: Literal                             | brows: Literal                            | eye_height: F64 {
  polite   | "M52 83 Q60 88 68 83"                      | "M38 46 Q45 42 53 45 M67 45 Q75 42 82 46" | 3.0
  peering  | "M55 85 Q60 82 66 84"                      | "M38 45 L53 49 M67 44 Q75 37 83 42"       | 1.6
  pleased  | "M49 81 Q60 94 71 81 Q60 84 49 81 Z"       | "M38 44 Q45 39 53 43 M67 43 Q75 39 82 44" | 1.0
  aghast   | "M54 86 A6 7 0 1 0 66 86 A6 7 0 1 0 54 86" | "M38 39 L54 46 M66 46 L82 39"             | 4.4
}

live mood: Mood = match visit.phase {
  :carving => :polite
  :inspecting => :peering
  :passed | :won => :pleased
  :caught(_) => :aghast
}

pub view Neighbor() {
  <figure>
    <Face mood={@mood} lens={8.5 + 0.6 * F64(min(visit.game.year(), 9))}/>
    <figcaption>
      <span>"Mrs. Pruitt, next door"</span>
      <q role="status">{remark(visit.phase, visit.game.year())}</q>
    </figcaption>
  </figure>
}

view Face(mood: Mood, lens: F64) {
  <svg
    class="mood-{mood.name}"
    viewBox="0 0 120 120"
    role="img"
    aria-label="Mrs. Pruitt looks {mood.name}"
  >
    <path d="M12 120 Q16 98 46 95 H74 Q104 98 108 120 Z" fill="#7b4a8c"/>
    <path d="M49 88 H71 V98 Q60 112 49 98 Z" fill="#e6b592"/>
    <path
      d="M45 98 Q60 118 75 98"
      fill="none"
      stroke="#fffaf0"
      stroke-width="4.5"
      stroke-linecap="round"
      stroke-dasharray="0 5.2"
    />
    <g class="head">
      <circle cx="60" cy="20" r="13" fill="#c9c4d4"/>
      <ellipse cx="60" cy="52" rx="35" ry="30" fill="#dcd8e4"/>
      <ellipse cx="60" cy="65" rx="28" ry="31" fill="#f3c9a8"/>
      <path d="M29 60 Q28 28 60 28 Q92 28 91 60 Q84 40 60 35 Q36 40 29 60 Z" fill="#dcd8e4"/>
      <path d="M70 27 Q74 16 84 19 Q81 28 70 27 Q82 25 87 33 Q76 37 70 27 Z" fill="#2f7d4f"/>
      <circle cx="71" cy="27" r="3" fill="#dc1430"/>
      for side in [-1, 1] {
        <circle cx={60 + 30 * side} cy="74" r="2.8" fill="#fffaf0"/>
        <circle cx={60 + 18 * side} cy="76" r="5.5" fill="#ee9a8c" opacity="0.6"/>
        <circle
          cx={60 + 14 * side}
          cy="60"
          r={lens}
          fill="#ffffff"
          fill-opacity="0.6"
          stroke="#8a2a3a"
          stroke-width="2"
        />
        <ellipse
          class="eye"
          cx={60 + 14 * side}
          cy="60"
          rx={lens * 0.3}
          ry={mood.eye_height * lens / 9.0}
          fill="#35231a"
        />
      }
      <g fill="none" stroke-linecap="round" stroke-linejoin="round">
        <path d="M{46.0 + lens} 59 H{74.0 - lens}" stroke="#8a2a3a" stroke-width="2"/>
        <path d="M56 74 Q60 78 64 74" stroke="#c48e69" stroke-width="1.8"/>
        <path d={mood.brows} stroke="#8d8698" stroke-width="2.4"/>
        <path d={mood.mouth} class="mouth" stroke="#b3202f" stroke-width="2.4"/>
      </g>
    </g>
  </svg>
}
