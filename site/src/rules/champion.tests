// A whole game on the family cake, which a search found. It shows that the game can be won.
import ./game { Game, family_recipe }
import ./helpers { Stroke }
import ./plane { angle_between, slide, turn_about }

// One year's cut, and how many millimeters to slide along the seam once it's closed.
data Heist { stroke: Stroke, along: Int }

const heists: List<Heist> = [
  Heist { stroke: Stroke { shape: :wedge, x: -85, y: 51, degrees: 329, width: 12 }, along: 1 },
  Heist { stroke: Stroke { shape: :wedge, x: -61, y: 82, degrees: 311, width: 9 }, along: 0 },
  Heist { stroke: Stroke { shape: :wedge, x: -18, y: 105, degrees: 286, width: 11 }, along: 1 },
  Heist { stroke: Stroke { shape: :wedge, x: 111, y: 8, degrees: 172, width: 17 }, along: -1 },
  Heist { stroke: Stroke { shape: :strip, x: 102, y: 40, degrees: 204, width: 11 }, along: 1 },
  Heist { stroke: Stroke { shape: :strip, x: 79, y: -78, degrees: 127, width: 10 }, along: -2 },
  Heist { stroke: Stroke { shape: :strip, x: -53, y: -84, degrees: 55, width: 22 }, along: 2 },
  Heist { stroke: Stroke { shape: :wedge, x: -61, y: -79, degrees: 53, width: 11 }, along: 0 },
  Heist { stroke: Stroke { shape: :strip, x: 82, y: 51, degrees: 211, width: 8 }, along: 0 },
  Heist { stroke: Stroke { shape: :strip, x: -16, y: 34, degrees: 293, width: 25 }, along: -3 },
  Heist { stroke: Stroke { shape: :strip, x: -75, y: -16, degrees: 14, width: 28 }, along: -2 },
  Heist { stroke: Stroke { shape: :strip, x: -57, y: 55, degrees: 325, width: 25 }, along: -1 },
  Heist { stroke: Stroke { shape: :wedge, x: 16, y: -81, degrees: 95, width: 21 }, along: -3 },
  Heist { stroke: Stroke { shape: :strip, x: -7, y: 64, degrees: 286, width: 19 }, along: -1 },
]

// The game just before the cake is handed back in this year, from 1 to 14.
pub fn mended_in(year: Int) -> Game {
  var game = Game(family_recipe)
  for heist in heists[..year] {
    game.hand_back()
    game.start_next_year()
    carry_out(edit game, heist)
  }

  game
}

fn carry_out(edit game: Game, heist: Heist) {
  knife = heist.stroke.knife()
  (left, right) = knife.blades()
  closing = match knife.shape {
    :strip => slide(right.normal * F64(knife.width))
    :wedge => turn_about(knife.from, angle_between(left.normal, -right.normal))
  }

  game.eat(knife)
  game.push(0, closing.then(slide(right.normal.perpendicular() * F64(heist.along))), :hand)
}
