// The years of one game: rehearsing, eating, mending, handing the cake back, and getting it again.
import json { Json }
import ./cake { Cake, is_pushed, is_rearranged, pieces_of, weight_of }
import ./fitting { Grip, settle }
import ./flaw { Flaw, Tenths }
import ./knife { Knife }
import ./neighbor
import ./piece { baked_grams, weight }
import ./plane { Motion }

// A portion has to weigh at least this many grams, and a year's portions at most `appetite`.
pub const smallest_portion = 40
pub const appetite = 200

pub const rehearsals_a_year = 3
pub type Rehearsals = Int where 0 <= it <= rehearsals_a_year

pub type Recipe = Int where 1 <= it <= 9999

// Everyone's first cake is this one, on which the knife starts in a forgiving place.
pub const family_recipe = 10

pub type Stage = carving | passed | caught(Flaw)
pub Stage is Json

pub type Refusal = too_small | too_large | not_carving | rehearsing | not_rehearsing | none_left

// `cake` is as it would be if all that's been lifted out were eaten. `knife` made the first cut.
pub data Rehearsal { cake: Cake, knife: Knife }
pub Rehearsal is Json

// `cake` is always the real one, and `album` has it as it was each time that it passed.
pub type Game {
  pub readonly recipe: Recipe,
  pub readonly cake: Cake,
  pub readonly album: List<Cake>,
  pub readonly stage: Stage,
  pub readonly rehearsal: Rehearsal? = none,
  pub readonly rehearsals_left: Rehearsals = rehearsals_a_year,
}
  claim 0 <= @cake.eaten - eaten_by(@album) <= appetite
  // There's always some cake to hand back.
  claim @cake.eaten < baked_grams
  claim if @stage is :carving { eaten_by(@album) < baked_grams - appetite }
  claim if @stage is :passed { not @album.is_empty() and @cake.eaten == eaten_by(@album) }
  // Nobody stands accused over a flaw that's within the year's tolerance.
  claim if @stage is :caught(found) { found.tenths > neighbor.tolerance(@album.size + 1) }
  // A rehearsal has been paid for, and what it has lifted out could really be eaten.
  claim if @rehearsal is some(it) {
    @stage is :carving
      and @rehearsals_left < rehearsals_a_year
      and @cake.eaten + smallest_portion <= it.cake.eaten <= eaten_by(@album) + appetite
  }
  claim every method { is_fair_change(old self, self) }

pub Game is Json

// What a player can count on from one moment of a game to the next, whatever is done to it.
pub spec fn is_fair_change(before: Game, after: Game) -> Bool {
  after.recipe == before.recipe
    and after.cake.eaten >= before.cake.eaten
    and after.score() >= before.score()
    and is_only_pretense(before, after)
    and is_rationed(before, after)
    and match before.stage {
      :carving => is_fairly_judged(before, after)
      :passed => {
        identical(pieces_of(after.cake.chunks), pieces_of(before.cake.chunks))
          and identical(after.album, before.album)
          and after.stage is not :caught(_)
      }
      :caught(_) => identical(after, before)
    }
}

// A rehearsal changes nothing real, except that it may end with the very cake that was rehearsed.
spec fn is_only_pretense(before: Game, after: Game) -> Bool {
  if before.rehearsal is none and after.rehearsal is none { return true }
  is_made_real = after.rehearsal is none and identical(after.cake, before.on_table())
  after.stage is :carving
    and identical(after.album, before.album)
    and (identical(after.cake, before.cake) or is_made_real)
}

// Each rehearsal costs one of the year's three, and only a new year brings any back. Nor can a
// portion be returned within a rehearsal, which would be another try for free.
spec fn is_rationed(before: Game, after: Game) -> Bool {
  if before.stage is :passed and after.stage is :carving {
    after.rehearsals_left == 3 and after.rehearsal is none
  } else if before.rehearsal is none and after.rehearsal is not none {
    after.rehearsals_left == before.rehearsals_left - 1
  } else {
    after.rehearsals_left == before.rehearsals_left
      and (after.rehearsal is none or after.on_table().eaten >= before.on_table().eaten)
  }
}

// Whether nothing differs but the cake that the player is working on.
spec fn differs_only_on_table(before: Game, after: Game) -> Bool {
  cake = after.on_table()
  match before.rehearsal {
    some(it) => identical(after, Game { ..before, rehearsal: Rehearsal { ..it, cake } })
    none => identical(after, Game { ..before, cake })
  }
}

// A verdict is on the cake as it lay, and only a cake that passed gets into the album.
spec fn is_fairly_judged(before: Game, after: Game) -> Bool {
  match after.stage {
    :carving => identical(after.album, before.album)
    :passed => {
      before.flaws().all(flaw => flaw.tenths <= before.tolerance())
        and identical(after.cake, before.cake)
        and identical(after.album, before.album + [before.cake])
    }
    :caught(found) => {
      (any flaw in before.flaws() { identical(flaw, found) })
        and identical(after.cake, before.cake)
        and identical(after.album, before.album)
    }
  }
}

fn eaten_by(album: [Cake]) -> Int { album.last()?.eaten else 0 }

pub fn Game.new(recipe: Recipe) -> Game {
  claim result.recipe == recipe and result.album.is_empty() and result.stage is :carving
  claim result.cake.eaten == 0 and result.rehearsal is none and result.rehearsals_left == 3

  Game { recipe, cake: Cake(), album: [], stage: :carving }
}

pub fn Game.year(self) -> Int {
  if @stage is :passed { @album.size } else { @album.size + 1 }
}

pub fn Game.tolerance(self) -> Tenths {
  // It's 6.0 mm less 0.5 mm for each earlier year that the cake passed, down to 2.0 mm.
  spec earlier_years = if @stage is :passed { @album.size - 1 } else { @album.size }
  claim result == max(60 - 5 * earlier_years, 20)

  neighbor.tolerance(@year())
}

// All that was eaten in the years when nobody noticed.
pub fn Game.score(self) -> Int { eaten_by(@album) }

// What's been eaten since the cake last passed.
pub fn Game.helping(self) -> Int {
  claim @score() + result + weight_of(@cake.chunks) == baked_grams

  @cake.eaten - @score()
}

pub fn Game.is_rehearsing(self) -> Bool { @rehearsal is not none }

// The cake that the player sees and works on, which in a rehearsal isn't the real one.
pub fn Game.on_table(self) -> read Cake {
  claim if @rehearsal is some(it) { identical(result, it.cake) } else { identical(result, @cake) }

  if @rehearsal is some(it) { it.cake } else { @cake }
}

// What's been lifted out in pretense.
pub fn Game.lifted(self) -> Int {
  claim result == weight_of(@cake.chunks) - weight_of(@on_table().chunks)

  @on_table().eaten - @cake.eaten
}

// How much more can be eaten or lifted out this year.
pub fn Game.room(self) -> Int { appetite - @helping() - @lifted() }

pub fn Game.flaws(self) -> List<Flaw> { neighbor.inspect(@cake, @recipe) }

// Once a year's appetite could finish the cake, the player has won.
pub fn Game.is_won(self) -> Bool {
  claim result == (@stage is :passed and weight_of(@cake.chunks) <= 200)

  @stage is :passed and @cake.eaten >= baked_grams - appetite
}

// Why a portion of this weight can't be eaten or lifted out now, if it can't.
pub fn Game.refusal(self, grams: Int) -> Refusal? {
  if @stage is not :carving { return :not_carving }
  if grams < smallest_portion { return :too_small }
  if grams > @room() { :too_large } else { none }
}

// Whether there's room for another portion this year.
pub fn Game.can_eat(self) -> Bool { @refusal(smallest_portion) is none }

pub fn Game.eat(edit self, knife: Knife) {
  claim if fails { identical(self, old self) }
  claim if succeeds {
    old @stage is :carving and @cake.eaten >= old @cake.eaten + smallest_portion
  }

  claim identical(self, Game { ..old self, cake: @cake })

  // The knife's portion is eaten exactly when it's from 40 g to what's left of the year's 200.
  claim if (old @cake).cut(knife) returns cut {
    grams = weight(cut.portion)
    is_free = old @stage is :carving and old @rehearsal is none
    succeeds == (is_free and 40 <= grams <= 200 - old @helping())
      and (fails or identical(@cake, cut.rest))
  }

  if @is_rehearsing() { fail Refusal.rehearsing }
  @cake = @left_by(knife)
}

// The cake on the table without the knife's portion. Fails if that portion isn't allowed.
fn Game.left_by(self, knife: Knife) -> Cake {
  rest = @on_table().cut(knife).rest
  if @refusal(rest.eaten - @on_table().eaten) is some(reason) { fail reason }
  rest
}

// Starts a rehearsal, by lifting out the knife's portion.
pub fn Game.rehearse(edit self, knife: Knife) {
  claim if fails { identical(self, old self) }

  // It starts exactly when the portion could be eaten and a rehearsal is left.
  claim if (old @cake).cut(knife) returns cut {
    is_free = old @stage is :carving and old @rehearsal is none and old @rehearsals_left > 0
    succeeds == (is_free and 40 <= weight(cut.portion) <= 200 - old @helping())
      and (fails or identical(@rehearsal, some(Rehearsal { cake: cut.rest, knife })))
  }

  if @is_rehearsing() { fail Refusal.rehearsing }
  if @rehearsals_left == 0 { fail Refusal.none_left }
  @rehearsal = Rehearsal { cake: @left_by(knife), knife }
  @rehearsals_left -= 1
}

// Lifts out another portion in the same rehearsal.
pub fn Game.lift_out(edit self, knife: Knife) {
  claim if fails { identical(self, old self) } else { differs_only_on_table(old self, self) }
  claim if (old self).on_table().cut(knife) returns cut {
    room = 200 - old @helping() - old @lifted()
    succeeds == (old @rehearsal is not none and 40 <= weight(cut.portion) <= room)
      and (fails or identical(@on_table(), cut.rest))
  }

  rehearsal = @rehearsal else fail Refusal.not_rehearsing
  @rehearsal = Rehearsal { ..rehearsal, cake: @left_by(knife) }
}

// Eats all that was lifted out. Returns false, and changes nothing, outside a rehearsal.
pub fn Game.do_for_real(edit self) -> ignorable Bool {
  claim result == (old @rehearsal is not none)
  claim identical(self, Game { ..old self, cake: (old self).on_table(), rehearsal: none })
  claim @helping() == old @helping() + old @lifted() and @tolerance() == old @tolerance()
  claim if result { @can_hand_back() }

  rehearsal = @rehearsal.take() else return false
  @cake = rehearsal.cake
  true
}

// Drops the rehearsal. Returns false, and changes nothing, if there's none.
pub fn Game.put_back(edit self) -> ignorable Bool {
  claim result == (old @rehearsal is not none)
  claim identical(self, Game { ..old self, rehearsal: none })

  @rehearsal.take() is not none
}

// The cake can be rearranged only after something has been eaten or lifted out of it.
pub fn Game.is_mending(self) -> Bool {
  claim result == (@stage is :carving and (@cake.eaten > @score() or @rehearsal is not none))

  @stage is :carving and @helping() + @lifted() > 0
}

pub fn Game.can_hand_back(self) -> Bool {
  claim result == (@stage is :carving and @cake.eaten > @score() and @rehearsal is none)

  @is_mending() and not @is_rehearsing()
}

// Returns false, and changes nothing, if the chunk can't go there or anywhere near.
pub fn Game.push(edit self, index: Int, wanted: Motion, grip: Grip) -> ignorable Bool {
  spec before = (old self).on_table()
  claim @cake.eaten == old @cake.eaten and @lifted() == old @lifted()
  claim differs_only_on_table(old self, self)
  claim if old @stage is not :carving { identical(self, old self) }
  claim if not result { identical(self, old self) }
  claim if old @is_mending() and 0 <= index < before.chunks.size {
    match settle(before, index, wanted, grip) {
      some(motion) => result and is_pushed(before, @on_table(), index, motion)
      none => not result
    }
  } else {
    not result
  }

  if not @is_mending() or not (0 <= index < @on_table().chunks.size) { return false }
  motion = settle(@on_table(), index, wanted, grip) else return false
  if edit @rehearsal is some(it) { it.cake.move(index, motion) } else { @cake.move(index, motion) }
  true
}

// Puts the chunks back where they lay in an earlier game. Returns false, and changes nothing, if
// more than pushes lie between the two.
pub fn Game.undo(edit self, earlier: Game) -> ignorable Bool {
  claim result == (old @is_mending() and is_rearranged((old self).on_table(), earlier.on_table()))
  claim if result {
    differs_only_on_table(old self, self) and identical(@on_table(), earlier.on_table())
  } else {
    identical(self, old self)
  }

  cake = earlier.on_table()
  if not @is_mending() or not @on_table().has_pieces_of(cake) { return false }
  if edit @rehearsal is some(it) { it.cake = cake } else { @cake = cake }
  true
}

pub fn Game.hand_back(edit self) {
  spec allowed = old @tolerance()
  claim identical(@cake, old @cake) and @recipe == old @recipe

  // The album gains the very cake that passed, and nothing otherwise.
  claim if old @can_hand_back() and @stage is :passed {
    identical(@album, old @album + [old @cake])
  } else {
    identical(@album, old @album)
  }

  claim if not old @can_hand_back() { identical(self, old self) }
  claim if old @can_hand_back() {
    if neighbor.inspect(old @cake, old @recipe) returns flaws {
      match @stage {
        :carving => false
        :passed => flaws.all(flaw => flaw.tenths <= allowed) and @score() == @cake.eaten
        :caught(found) => {
          found.tenths > allowed
            and (any flaw in flaws { identical(flaw, found) })
            and flaws.all(flaw => flaw.tenths <= found.tenths)
            and @score() == old @score()
        }
      }
    }
  }

  if not @can_hand_back() { return }
  if neighbor.objection(@flaws(), @tolerance()) is some(found) {
    @stage = :caught(found)
  } else {
    @album.push(@cake)
    @stage = :passed
  }
}

pub fn Game.start_next_year(edit self) {
  claim identical(pieces_of(@cake.chunks), pieces_of(old @cake.chunks))
  claim @cake.eaten == old @cake.eaten and identical(@album, old @album) and @recipe == old @recipe
  claim if old @stage is :passed and not old @is_won() {
    @stage is :carving and @cake.chunks.size == 1
  } else {
    identical(self, old self)
  }

  if @stage is not :passed or @is_won() { return }
  @cake = @cake.matured()
  @stage = :carving
  @rehearsals_left = rehearsals_a_year
}
