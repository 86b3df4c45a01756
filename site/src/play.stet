// The game that's being played.
import ./rules/game { Game }
import ./rules/knife { Knife }

// Everyone's first cake is this one, on which the knife starts in a forgiving place.
const family_recipe = 10

pub var game = Game(family_recipe)

pub fn eat(knife: Knife) { @game.eat(knife) }
