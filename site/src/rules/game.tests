import json
import ./champion
import ./helpers { Stroke, upright_strip }
import ./knife { Width }
import ./piece { weigh }
import ./plane { distance, point, slide, turn_about }

// Eats an upright strip, and closes the gap. Through the middle, it weighs 12.73 g a millimeter.
fn steal(edit game: Game, x: F64, width: Width) {
  game.eat(upright_strip(x, width))
  close(edit game, width)
}

fn close(edit game: Game, width: Width) { game.push(0, slide(point(-F64(width), 0.0)), :hand) }

test "a neat theft passes and scores, and the same pieces come back stuck together" {
  var game = Game(1)
  steal(edit game, 0.0, 4)
  expect game.helping() == 51 and game.score() == 0
  left = game.cake.pieces()

  game.hand_back()
  expect game.stage == :passed and game.score() == 51 and game.year() == 1
  game.start_next_year()
  expect game.year() == 2 and game.tolerance() == 55 and game.helping() == 0
  expect game.cake.pieces() == left and game.cake.chunks.size == 1
}

test "an open gap is caught, and that year's helping doesn't score" {
  var game = Game(1)
  game.eat(upright_strip(0.0, 10))
  game.hand_back()
  expect game.stage is :caught(_) and game.score() == 0 and game.cake.eaten == 127

  caught = game
  game.start_next_year()
  expect game.eat(upright_strip(50.0, 5)) fails Refusal.not_carving
  expect not game.push(0, slide(point(-10.0, 0.0)), :hand) and game == caught
}

test "an old seam that passed can fail once she looks harder" {
  var game = Game(1)
  steal(edit game, 0.0, 8)
  game.hand_back()
  expect game.stage == :passed
  game.start_next_year()
  expect neighbor.objection(game.flaws(), game.tolerance()) is some(Flaw { tenths: 60, .. })
}

// The strip goes just past the middle of a bend in the flower, and leaves over a third of its
// width.
test "she doesn't object to a line of icing that's only nicked" {
  var game = Game(family_recipe)
  steal(edit game, 39.0, 4)
  game.hand_back()
  expect game.stage == :passed
}

test "a portion is from 40 g to what's left of the year's 200" {
  var game = Game(1)
  expect [39, 40, 200, 201].map(grams => game.refusal(grams))
    == [:too_small, none, none, :too_large]
  expect game.eat(upright_strip(0.0, 3)) fails Refusal.too_small
  expect game.eat(upright_strip(0.0, 16)) fails Refusal.too_large
  game.eat(upright_strip(0.0, 10))
  expect game.refusal(73) is none and game.refusal(74) == :too_large
}

// The claims speak of a piece's shape as baked, and of its place. This looks at the two together.
test "a thousand pushes neither stretch a chunk nor loosen its pieces" {
  var game = champion.mended_in(3)
  before = game.cake.chunks[0].pieces.flat_map(it => it.outline())
  for i in 0..1000 {
    wanted = turn_about(point(F64(i % 50), 7.0), 0.01).then(slide(point(0.3, -0.2)))
    game.push(0, wanted, :key)
  }

  after = game.cake.chunks[0].pieces.flat_map(it => it.outline())
  expect game.cake.chunks[0].pieces.size > 1 and distance(after[0], before[0]) > 10.0
  for i in 0..before.size {
    for j in 0..i {
      expect distance(after[i], after[j]).is_near(distance(before[i], before[j]), 1e-6)
    }
  }
}

test "Undo takes back pushes, but not a bite, another cut of the same weight, or a verdict" {
  var game = Game(1), mirrored = Game(1)
  game.eat(upright_strip(20.0, 4))
  mirrored.eat(upright_strip(-20.0, 4))
  unpushed = game
  game.push(0, slide(point(5.0, 5.0)), :hand)
  expect not game.undo(Game(1))
  expect mirrored.cake.eaten == game.cake.eaten and not game.undo(mirrored)
  expect game != unpushed and game.undo(unpushed) and game == unpushed

  game.hand_back()
  expect not game.undo(unpushed) and game.stage != :carving
}

test "the cake can't be handed back untouched" {
  var game = Game(1)
  game.hand_back()
  expect game == Game(1)
}

test "a careful thief can win, and there's no year after that" {
  var game = champion.mended_in(13)
  game.hand_back()
  expect game.stage == :passed and not game.is_won()

  game = champion.mended_in(14)
  game.hand_back()
  game.start_next_year()
  expect game.is_won() and game.score() == 1874 and game.cake.remaining() == 126
}

test "a rehearsal that's done for real leaves the cake that eating would have" {
  var game = Game(family_recipe), unrehearsed = Game(family_recipe)
  game.rehearse(upright_strip(0.0, 10))
  close(edit game, 10)
  expect game.cake == Cake() and game.lifted() == 127 and game.helping() == 0

  steal(edit unrehearsed, 0.0, 10)
  expect game.do_for_real() and game.cake == unrehearsed.cake
  expect game.lifted() == 0 and game.helping() == 127 and game.rehearsals_left == 2
  expect not game.do_for_real() and not game.put_back()
}

test "in a rehearsal, nothing is eaten or handed back, and Undo can't reach the real cake" {
  var game = Game(family_recipe)
  game.eat(upright_strip(0.0, 4))
  unpushed = game
  close(edit game, 4)
  real = game.cake
  game.rehearse(upright_strip(-50.0, 6))
  lifted = game
  expect game.push(0, slide(point(9.0, 0.0)), :hand) and game != lifted
  expect not game.undo(unpushed) and game.undo(lifted)
  expect game.eat(upright_strip(50.0, 6)) fails Refusal.rehearsing
  expect game.rehearse(upright_strip(50.0, 6)) fails Refusal.rehearsing
  game.hand_back()
  expect game == lifted

  expect game.put_back() and game.cake == real
  expect game.undo(unpushed) and game.rehearsals_left == 2
}

test "what's lifted out and what's been eaten share the year's 200 g" {
  var game = Game(family_recipe)
  expect game.lift_out(upright_strip(0.0, 4)) fails Refusal.not_rehearsing
  game.eat(upright_strip(0.0, 4))
  expect game.rehearse(upright_strip(-50.0, 14)) fails Refusal.too_large
  game.rehearse(upright_strip(-50.0, 6))
  expect game.helping() == 51 and game.lifted() == 66
  expect [39, 40, 83, 84].map(grams => game.refusal(grams)) == [:too_small, none, none, :too_large]
  expect game.lift_out(upright_strip(50.0, 8)) fails Refusal.too_large
  game.lift_out(upright_strip(50.0, 6))
  expect game.lifted() == 132 and game.rehearsals_left == 2 and not game.can_eat()
}

test "each year has three rehearsals, however many the last one used" {
  used = each(0..=3)
  var game = Game(1)
  for _ in 0..used {
    game.rehearse(upright_strip(0.0, 4))
    game.put_back()
  }

  expect game.rehearsals_left == 3 - used
  if used == 3 {
    expect game.rehearse(upright_strip(0.0, 4)) fails Refusal.none_left
  }

  steal(edit game, 0.0, 4)
  game.hand_back()
  expect game.rehearse(upright_strip(50.0, 6)) fails
  game.start_next_year()
  expect game.year() == 2 and game.rehearsals_left == 3
}

test "a game that was saved before there were rehearsals has three left" {
  game = champion.mended_in(3)
  (cake, album) = (json.encode(game.cake), json.encode(game.album))
  text = "\{\"recipe\":10,\"cake\":{cake},\"album\":{album},\"stage\":\"carving\"}"
  expect json.try_decode<Game>(text) == game and game.rehearsals_left == 3
}

test "a saved rehearsal that wasn't paid for isn't read" {
  var game = Game(1)
  game.rehearse(upright_strip(0.0, 10))
  text = json.encode(game)
  expect json.try_decode<Game>(text) == game
  expect json.try_decode<Game>(text.replace(`"rehearsals_left":2`, `"rehearsals_left":3`)) is none
}

test "a saved game whose weights don't add up isn't read" {
  text = json.encode(Game(1))
  expect json.try_decode<Game>(text) == Game(1)
  expect json.try_decode<Game>(text.replace(`"grams":2000`, `"grams":1999`)) is none
}

type Step =
  | eat(Stroke)
  | steal(x: i8)
  | rehearse(x: i8)
  | lift_out(Stroke)
  | do_for_real
  | put_back
  | push(chunk: i8, x: i8, y: i8)
  | hand_back
  | next_year

test "any game adds up, and reads back as it was saved" (steps: List<Step>) {
  var game = Game(1)
  for step in steps[..min(steps.size, 12)] {
    match step {
      :eat(stroke) => game.eat(stroke.knife()) catch Refusal(_) {}
      :steal(x) => steal(edit game, F64(x) / 32.0, 4) catch Refusal(_) {}
      :rehearse(x) => game.rehearse(upright_strip(F64(x) / 2.0, 6)) catch Refusal(_) {}
      :lift_out(stroke) => game.lift_out(stroke.knife()) catch Refusal(_) {}
      :do_for_real => game.do_for_real()
      :put_back => game.put_back()
      :push(chunk, x, y) => game.push(chunk, slide(point(F64(x), F64(y))), :hand)
      :hand_back => game.hand_back()
      :next_year => game.start_next_year()
    }

    expect weigh(game.cake.pieces()) + game.score() + game.helping() == 2000
    expect weigh(game.on_table().pieces()) + game.lifted() == weigh(game.cake.pieces())
  }

  expect json.try_decode<Game>(json.encode(game)) == game
}
