// What Mrs. Pruitt says. She may muse on the cake's size, but only a flaw makes her object.
import ./rules/flaw { Kind }
import ./visit { Phase }

const greetings: List<Text> = [
  "Your turn to keep Mother's fruitcake, dear. I'll have it back next Christmas. Whole, of course.",
  "Here it is again, just as you left it. Do you like my new spectacles?",
  "I've been eating carrots all year. They say it does wonders for the eyes.",
  "The optician says he's never ground a thicker lens.",
  "I've taken up needlepoint. One does get an eye for a seam.",
  "They've made me a judge at the flower show. I disqualified the vicar.",
  "My nephew gave me a micrometer. So thoughtful.",
  "I've had the cataracts done. Goodness, what a lot of dust you have.",
  "I can read the church clock from my bed now. And the maker's name.",
]

const thanks: List<Text> = [
  "Not a crumb out of place. Such self-control!",
  "Just as Mother baked it. Was it always that shape? I suppose it was.",
  "Perfect. The tin seems to have grown a little, but tins do.",
  "So much easier to carry these days. It must be my aerobics.",
  "I could have sworn there were more cherries. Still, they're all whole.",
  "Mother always did have a bold way with icing.",
  "Flawless. They made plates so much larger in those days.",
  "Untouched! I shall take it home in my handbag.",
]

table accusation(kind: Kind) -> Str {
  :notch  => "And what do you call that? Mother never baked a notch in her life!"
  :icing  => "That icing doesn't meet! Mother had the steadiest hand in the county!"
  :cherry => "Half a cherry! And where, may I ask, is the rest of it?"
}

pub fn remark(phase: Phase, year: Int) -> Text {
  match phase {
    :carving => greetings.get(year - 1) else "Another year, dear. My eyes have never been better."
    :inspecting => "Let me just have a little look…"
    :passed => thanks.get(year - 1) else "As whole as the day it was baked."
    :won => "Such a dainty thing. I can't think why nobody ever eats it."
    :caught(flaw) => accusation(flaw.kind)
  }
}
