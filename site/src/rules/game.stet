// The years of one game: eating, mending, handing the cake back, and getting it again.
import json { Json }
import ./cake { Cake, is_pushed, is_rearranged, pieces_of, weight_of }
import ./fitting { Grip, settle }
import ./flaw { Flaw, Tenths }
import ./knife { Knife }
import ./neighbor
import ./piece { baked_grams, weight }
import ./plane { Motion }

// A portion has to weigh at least this many grams, and a year's portions at most `appetite`.
pub const smallest_portion = 40
pub const appetite = 200

pub type Recipe = Int where 1 <= it <= 9999

pub type Stage = carving | passed | caught(Flaw)
pub Stage is Json

pub type Refusal = too_small | too_large | not_carving

// `album` has the cake as it was each time that it passed.
pub type Game {
  pub readonly recipe: Recipe,
  pub readonly cake: Cake,
  pub readonly album: List<Cake>,
  pub readonly stage: Stage,
}
  claim 0 <= @cake.eaten - eaten_by(@album) <= appetite
  // There's always some cake to hand back.
  claim @cake.eaten < baked_grams
  claim if @stage is :carving { eaten_by(@album) < baked_grams - appetite }
  claim if @stage is :passed { not @album.is_empty() and @cake.eaten == eaten_by(@album) }
  // Nobody stands accused over a flaw that's within the year's tolerance.
  claim if @stage is :caught(found) { found.tenths > neighbor.tolerance(@album.size + 1) }
  claim every method { is_fair_change(old self, self) }

pub Game is Json

// What a player can count on from one moment of a game to the next, whatever is done to it.
pub spec fn is_fair_change(before: Game, after: Game) -> Bool {
  after.recipe == before.recipe
    and after.cake.eaten >= before.cake.eaten
    and after.score() >= before.score()
    and match before.stage {
      :carving => is_fairly_judged(before, after)
      :passed => {
        identical(pieces_of(after.cake.chunks), pieces_of(before.cake.chunks))
          and identical(after.album, before.album)
          and after.stage is not :caught(_)
      }
      :caught(_) => identical(after, before)
    }
}

// A verdict is on the cake as it lay, and only a cake that passed gets into the album.
spec fn is_fairly_judged(before: Game, after: Game) -> Bool {
  match after.stage {
    :carving => identical(after.album, before.album)
    :passed => {
      before.flaws().all(flaw => flaw.tenths <= before.tolerance())
        and identical(after.cake, before.cake)
        and identical(after.album, before.album + [before.cake])
    }
    :caught(found) => {
      (any flaw in before.flaws() { identical(flaw, found) })
        and identical(after.cake, before.cake)
        and identical(after.album, before.album)
    }
  }
}

fn eaten_by(album: [Cake]) -> Int { album.last()?.eaten else 0 }

pub fn Game.new(recipe: Recipe) -> Game {
  claim result.recipe == recipe and result.album.is_empty() and result.stage is :carving
  claim result.cake.eaten == 0

  Game { recipe, cake: Cake(), album: [], stage: :carving }
}

pub fn Game.year(self) -> Int {
  if @stage is :passed { @album.size } else { @album.size + 1 }
}

pub fn Game.tolerance(self) -> Tenths {
  // It's 6.0 mm less 0.5 mm for each earlier year that the cake passed, down to 2.0 mm.
  spec earlier_years = if @stage is :passed { @album.size - 1 } else { @album.size }
  claim result == max(60 - 5 * earlier_years, 20)

  neighbor.tolerance(@year())
}

// All that was eaten in the years when nobody noticed.
pub fn Game.score(self) -> Int { eaten_by(@album) }

// What's been eaten since the cake last passed.
pub fn Game.helping(self) -> Int {
  claim @score() + result + weight_of(@cake.chunks) == baked_grams

  @cake.eaten - @score()
}

pub fn Game.flaws(self) -> List<Flaw> { neighbor.inspect(@cake, @recipe) }

// Once a year's appetite could finish the cake, the player has won.
pub fn Game.is_won(self) -> Bool {
  claim result == (@stage is :passed and weight_of(@cake.chunks) <= 200)

  @stage is :passed and @cake.eaten >= baked_grams - appetite
}

// Why a portion of this weight can't be eaten now, if it can't.
pub fn Game.refusal(self, grams: Int) -> Refusal? {
  if @stage is not :carving { return :not_carving }
  if grams < smallest_portion { return :too_small }
  if grams > appetite - @helping() { :too_large } else { none }
}

// Whether there's room for another portion this year.
pub fn Game.can_eat(self) -> Bool { @refusal(smallest_portion) is none }

pub fn Game.eat(edit self, knife: Knife) {
  claim if fails { identical(self, old self) }
  claim if succeeds {
    old @stage is :carving and @cake.eaten >= old @cake.eaten + smallest_portion
  }

  claim identical(self, Game { ..old self, cake: @cake })

  // The knife's portion is eaten exactly when it's from 40 g to what's left of the year's 200.
  claim if (old @cake).cut(knife) returns cut {
    grams = weight(cut.portion)
    succeeds == (old @stage is :carving and 40 <= grams <= 200 - old @helping())
      and (fails or identical(@cake, cut.rest))
  }

  rest = @cake.cut(knife).rest
  if @refusal(rest.eaten - @cake.eaten) is some(reason) { fail reason }
  @cake = rest
}

// The cake can be rearranged and handed back only after something has been taken from it.
pub fn Game.is_mending(self) -> Bool {
  claim result == (@stage is :carving and @cake.eaten > @score())

  @stage is :carving and @helping() > 0
}

// Returns false, and changes nothing, if the chunk can't go there or anywhere near.
pub fn Game.push(edit self, index: Int, wanted: Motion, grip: Grip) -> ignorable Bool {
  claim @cake.eaten == old @cake.eaten
  claim identical(self, Game { ..old self, cake: @cake })
  claim if old @stage is not :carving { identical(self, old self) }
  claim if not result { identical(self, old self) }
  claim if old @is_mending() and 0 <= index < old @cake.chunks.size {
    match settle(old @cake, index, wanted, grip) {
      some(motion) => result and is_pushed(old @cake, @cake, index, motion)
      none => not result
    }
  } else {
    not result
  }

  if not @is_mending() or not (0 <= index < @cake.chunks.size) { return false }
  motion = settle(@cake, index, wanted, grip) else return false
  @cake.move(index, motion)
  true
}

// Puts the chunks back where they lay in an earlier game. Returns false, and changes nothing, if
// more than pushes lie between the two.
pub fn Game.undo(edit self, earlier: Game) -> ignorable Bool {
  claim result == (old @is_mending() and is_rearranged(old @cake, earlier.cake))
  claim identical(self, if result { Game { ..old self, cake: earlier.cake } } else { old self })

  if not @is_mending() or not @cake.has_pieces_of(earlier.cake) { return false }
  @cake = earlier.cake
  true
}

pub fn Game.hand_back(edit self) {
  spec allowed = old @tolerance()
  claim identical(@cake, old @cake) and @recipe == old @recipe

  // The album gains the very cake that passed, and nothing otherwise.
  claim if old @is_mending() and @stage is :passed {
    identical(@album, old @album + [old @cake])
  } else {
    identical(@album, old @album)
  }

  claim if not old @is_mending() { identical(self, old self) }
  claim if old @is_mending() {
    if neighbor.inspect(old @cake, old @recipe) returns flaws {
      match @stage {
        :carving => false
        :passed => flaws.all(flaw => flaw.tenths <= allowed) and @score() == @cake.eaten
        :caught(found) => {
          found.tenths > allowed
            and (any flaw in flaws { identical(flaw, found) })
            and flaws.all(flaw => flaw.tenths <= found.tenths)
            and @score() == old @score()
        }
      }
    }
  }

  if not @is_mending() { return }
  if neighbor.objection(@flaws(), @tolerance()) is some(found) {
    @stage = :caught(found)
  } else {
    @album.push(@cake)
    @stage = :passed
  }
}

pub fn Game.start_next_year(edit self) {
  claim identical(pieces_of(@cake.chunks), pieces_of(old @cake.chunks))
  claim @cake.eaten == old @cake.eaten and identical(@album, old @album) and @recipe == old @recipe
  claim if old @stage is :passed and not old @is_won() {
    @stage is :carving and @cake.chunks.size == 1
  } else {
    identical(self, old self)
  }

  if @stage is not :passed or @is_won() { return }
  @cake = @cake.matured()
  @stage = :carving
}
