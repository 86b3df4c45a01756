// What the neighbor looks for, how much she'll overlook, and what she objects to.
import ./breaks
import ./cake { Cake }
import ./cherries
import ./flaw { Flaw, Tenths, worst }
import ./notches
import ./topping { Topping }

pub const first_tolerance = 60
pub const last_tolerance = 20
pub const tightening = 5

// The largest flaw that she lets pass. She looks harder each year, up to a point.
pub fn tolerance(year: Int) -> Tenths {
  require year >= 1

  claim result == max(60 - 5 * (year - 1), 20)

  max(first_tolerance - tightening * min(year - 1, 100), last_tolerance)
}

// Everything that's amiss with the cake, however small. Old seams count just as new ones do.
pub fn inspect(cake: Cake, recipe: Int) -> List<Flaw> {
  (pieces, topping) = (cake.pieces(), Topping(recipe))
  notches.find(pieces) + breaks.find(pieces, topping) + cherries.find(pieces, topping)
}

// The flaw that she points to, if she objects at all.
pub fn objection(flaws: [Flaw], allowed: Tenths) -> Flaw? {
  claim (result is none) == flaws.all(flaw => flaw.tenths <= allowed)
  claim if result is some(found) {
    found.tenths > allowed
      and (any flaw in flaws { identical(flaw, found) })
      and flaws.all(flaw => flaw.tenths <= found.tenths)
  }

  largest = try worst(flaws)
  if largest.tenths > allowed { largest } else { none }
}
