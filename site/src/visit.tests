import random
import test_tabs { BrowserTab, becomes_true, css, open_tab, wait }
import ./player {
  aim_level_strip, aim_strip, close_first_gap, color_at, drag, eat_first_strip, finger_down,
  finger_move, gauges, get_verdict, ledger, open_screen, pass_first_year, press_times, save_game,
  saved_game, sight_at, start_drag,
}
import ./rules/champion
import ./rules/flaw { Flaw }
import ./rules/game { family_recipe }
import ./rules/helpers { upright_strip }
import ./rules/plane { origin, polar, slide, turn_about }
import ./rules/topping { Topping }

with test_tabs

test "the cake can't be handed back until something has been eaten" {
  tab = open_tab("/")
  expect tab.is_disabled("Hand it back")
  tab.double_click("Eat 127 g")
  expect tab.is_enabled("Hand it back anyway") and ledger(tab)[1] == "127 g"
}

test "a mended cake passes, and comes back just as it was, to a stricter neighbor" {
  tab = open_tab("/")
  pass_first_year(tab)
  expect tab.is_visible("You ate 127 g in 1 year, and nobody's the wiser.")
  expect tab.is_visible("Next year she'll overlook up to 5.5 mm, old seams included.")
  expect ledger(tab) == ["127 g", "0 g", "1,873 g", "2,000 g"]
  places = [(87.0, 0.0), (93.0, 0.0), (-30.0, 20.0), (57.0, 1.0), (-97.0, 0.0)]
  before = places.map(((x, y)) => color_at(tab, x, y))

  tab.double_click("On to year 2")
  expect places.map(((x, y)) => color_at(tab, x, y)) == before
  expect tab.is_visible("She overlooks up to 5.5 mm") and gauges(tab)[1] == "3.5 mm"
  expect ledger(tab) == ["127 g", "0 g", "1,873 g", "2,000 g"]
}

test "a new year starts with the knife back on the cake" {
  tab = open_tab("/")
  tab.click("Eat 127 g")
  close_first_gap(tab)
  tab.click("Wedge")
  drag(tab, (115.0, -40.0), (115.0, 40.0))
  expect tab.is_disabled("Eat 0 g")
  get_verdict(tab)
  tab.click("On to year 2")
  expect tab.is_visible("10 mm") and tab.is_enabled(css(".tools .primary"))
}

test "nothing moves, and nothing is given away, while she looks" {
  tab = open_tab("/")
  tab.set_frame_rate(4)
  tab.click("Eat 127 g")
  close_first_gap(tab)
  tab.double_click("Hand it back")
  drag(tab, (50.0, 0.0), (80.0, 0.0))
  expect tab.is_visible("Hold your breath…") and ledger(tab)[0] == "0 g"
  wait(6s)
  expect tab.is_visible("She took it back as whole") and gauges(tab)[0] == "0.0 mm"
}

test "a cake that's held closed passes, if it's handed back before the drag ends" {
  tab = open_tab("/")
  eat_first_strip(tab)
  start_drag(tab, (50.0, 0.0), (35.0, 0.0))
  expect tab.has_text(css(".advice"), "That will pass.")
  tab.press_in("Hand it back", "enter")
  wait(2s)
  expect tab.is_visible("She took it back as whole")
}

// The drags are of a chunk, and of its knob, which is 17 mm beyond it.
test "whatever is being held, her verdict is the one that the hints gave" {
  set_time_limit(2m)
  is_closed = each(false, true)
  (from, to) = each((50.0, (35.0, 0.0)), (50.0, (70.0, 9.0)), (112.0, (112.0, 20.0)))
  tab = open_tab("/")
  eat_first_strip(tab)
  if is_closed { close_first_gap(tab) }
  start_drag(tab, (from, 0.0), to)
  (sizes, will_pass) = (gauges(tab), tab.has_text(css(".advice"), "That will pass."))

  tab.press_in(css(".hand-back"), "enter")
  tab.pointer_up()
  wait(2s)
  expect gauges(tab) == sizes
  expect tab.texts(css(".outcome h2"))
    == [if will_pass { "She took it back as whole" } else { "Caught in year 1" }]
}

// The slice leaves a flat at x = 85, whose middle is the barest place.
test "she rings the flaw that she objects to, and says what it is" {
  tab = open_tab("/")
  tab.type("Width", "30")
  drag(tab, (100.0, -60.0), (100.0, 60.0))
  tab.click("Eat 68 g")
  get_verdict(tab)
  expect tab.texts(css(".outcome > *")) == [
    "Caught in year 1",
    "She's pointing at a notch that measures 30+ mm.",
    "You didn't get away with a gram.",
  ]
  for (x, y) in [(76.0, 0.0), (94.0, 0.0), (85.0, -9.0)] { expect sight_at(tab, x, y) == :red_mark }
}

// The strip is from x = 0 to 10, so it leaves just half of the middle cherry.
test "she names a half cherry, and rings it" {
  tab = open_tab("/")
  press_times(tab, "right", 5)
  tab.click("Eat 127 g")
  drag(tab, (50.0, 0.0), (40.0, 0.0))
  get_verdict(tab)
  expect tab.is_visible("She's pointing at a half cherry that measures 9.0 mm.")
  expect sight_at(tab, 9.0, 0.0) == :red_mark and sight_at(tab, 5.0, 0.0) == :cake
}

// The second seam crosses the first at (-7, 53.5), right where the flower's icing does.
fn with_crossed_seams() -> BrowserTab {
  tab = open_tab("/")
  tab.set_reduced_motion(true)
  press_times(tab, "left", 5)
  press_times(tab, "[", 6)
  tab.click("Eat 51 g")
  press_times(tab, "left", 4)
  get_verdict(tab)
  tab.click("On to year 2")
  aim_level_strip(tab, 51.0, 5)
  tab.click("Eat 53 g")
  press_times(tab, "down", 5)
  tab
}

test "icing that's joined where two seams cross passes" {
  set_time_limit(2m)
  tab = with_crossed_seams()
  press_times(tab, "right", 2)
  expect gauges(tab) == ["5.0 mm", "5.5 mm", "4.5 mm"]
  get_verdict(tab)
  expect tab.is_visible("She took it back as whole") and ledger(tab)[0] == "104 g"
}

// The break's ends are at x = 5.3 and 11.8, and she may ring either.
test "a real break beside two seams that cross is still caught" {
  set_time_limit(2m)
  tab = with_crossed_seams()
  press_times(tab, "right", 3)
  expect gauges(tab) == ["6.0 mm", "6.5 mm", "4.5 mm"]
  get_verdict(tab)
  expect tab.is_visible("She's pointing at a break in the icing that measures 6.5 mm.")
  expect [5.3, 11.8].any(x => [-9.0, 9.0].all(dx => sight_at(tab, x + dx, 53.5) == :red_mark))
}

test "icing that turns a corner where two seams cross passes" {
  set_time_limit(2m)
  tab = open_tab("/")
  tab.set_reduced_motion(true)
  aim_strip(tab, 22.0, 10)
  tab.click("Eat 124 g")
  press_times(tab, "left", 10)
  get_verdict(tab)
  tab.click("On to year 2")
  aim_level_strip(tab, 37.0, 5)
  tab.click("Eat 56 g")
  press_times(tab, "down", 5)
  tab.press("left")
  expect gauges(tab) == ["3.0 mm", "4.2 mm", "0.0 mm"]
  get_verdict(tab)
  expect tab.is_visible("She took it back as whole") and ledger(tab)[0] == "180 g"
}

fn accused(tab: BrowserTab) -> Flaw {
  :caught(flaw) = saved_game(tab).stage else panic("it wasn't caught")
  flaw
}

// Whether the picture is on a screen of this height, from one y to another in millimeters.
fn is_in_view(tab: BrowserTab, height: Int, from: F64, to: F64) -> Bool {
  picture = tab.bounding_box(css("#board"))
  [from, to].all(y => -1.0 < picture.y + (y + 140.0) / 280.0 * picture.height < F64(height + 1))
}

// Clicking the button scrolls down to it. Her ring has a radius of 9.
test "on a short screen, her ring is in view when she gives her verdict" {
  set_time_limit(2m)
  (width, height) = each((390, 664), (667, 375))
  (key, words, side) = each(
    ("e", "a notch that measures 7.1 mm", -1.0),
    ("q", "a break in the icing that measures 7.3 mm", 1.0),
  )
  tab = open_screen(width, height)
  eat_first_strip(tab)
  close_first_gap(tab)
  press_times(tab, key, 2)
  get_verdict(tab)
  expect tab.is_visible("She's pointing at {words}.")
  at = accused(tab).at
  expect at.y * side > 0.0 and is_in_view(tab, height, at.y - 9.0, at.y + 9.0)
}

// A slice has been eaten from any side, and the cake pushed toward that edge of the table.
fn sliced(angle: F64) -> Game {
  var robbed = Game(family_recipe)
  robbed.eat(upright_strip(100.0, 30).moved(turn_about(origin, angle)))
  robbed.push(0, slide(polar(angle, 40.0)), :hand)
  robbed
}

test "on a screen of any size, the cake comes into view, and then the flaw, wherever it is" {
  set_time_limit(3m)
  is_touch = each(true, false)
  var rng = random.new(Int(is_touch))
  tab = open_screen(1280, 800, is_touch)
  tab.set_reduced_motion(true)
  for (narrowest, widest) in [(320, 719), (720, 1099), (1100, 1920)] {
    for (shortest, tallest) in [(280, 400), (400, 700)] {
      height = shortest + rng.below(tallest - shortest)
      tab.resize(narrowest + rng.below(widest - narrowest), height)
      robbed = sliced(7.0 * rng.float())
      save_game(tab, robbed)
      tab.click(css(".hand-back"))
      middle = robbed.cake.center().y
      expect is_in_view(tab, height, middle - 50.0, middle + 50.0)

      // Someone may scroll away while she looks, or reload afterward.
      tab.scroll_by(css("#board"), 0.0, 2000.0)
      wait(2s)
      at = accused(tab).at
      expect is_in_view(tab, height, at.y - 9.0, at.y + 9.0)
      tab.reload()
      wait(100ms)
      expect is_in_view(tab, height, at.y - 9.0, at.y + 9.0)
    }
  }
}

test "a cake that passes stays in view, and the next button has the focus" {
  tab = open_screen(390, 664)
  pass_first_year(tab)
  expect is_in_view(tab, 664, -140.0, 140.0) and tab.is_focused("On to year 2")
}

test "once the cake is handed back, a finger on the picture scrolls to her words" {
  tab = open_screen(667, 375)
  eat_first_strip(tab)
  get_verdict(tab)
  before = tab.bounding_box(css(".outcome")).y
  finger_down(tab, 0.0, 40.0)
  finger_move(tab, 0.0, -40.0)
  tab.finger_up()
  expect becomes_true(1s, () => tab.bounding_box(css(".outcome")).y < before - 50.0)
}

test "another recipe's icing and cherries are drawn where she looks for them" {
  tab = open_tab("/")
  var opened = Game(4321)
  opened.eat(upright_strip(0.0, 4))
  save_game(tab, opened)
  tab.click("Hints")
  topping = Topping(4321)
  for at in topping.cherries.filter(it => it.x.abs() > 15.0) {
    expect sight_at(tab, at.x + 8.4, at.y) == :cherry and sight_at(tab, at.x + 9.6, at.y) == :cake
  }

  for i, at in topping.loops[1] {
    if i % 12 == 0 and at.x.abs() > 6.0 { expect sight_at(tab, at.x, at.y) == :pale }
  }

  // The hints are about that recipe too.
  tab.click("Hints")
  icing = opened.flaws().filter(it => it.kind == :icing).map(it => Int(it.tenths)).max() else 0
  expect gauges(tab)[1] == readings.in_millimeters(icing)
}

test "the year that she notices doesn't score, and the same cake can be tried again" {
  tab = open_tab("/")
  pass_first_year(tab)
  tab.click("On to year 2")
  tab.click(css(".tools .primary"))
  get_verdict(tab)
  expect tab.is_visible("Caught in year 2")
  expect tab.is_visible("You ate 127 g in 1 year before anyone noticed.")
  expect ledger(tab) == ["127 g", "127 g", "1,746 g", "2,000 g"]

  tab.click("Same cake again")
  expect ledger(tab) == ["0 g", "0 g", "2,000 g", "2,000 g"] and tab.is_enabled("Eat 127 g")
}

test "eating nearly all of the cake wins the game" {
  tab = open_tab("/")
  save_game(tab, champion.mended_in(14))
  get_verdict(tab)
  expect tab.is_visible("The perfect crime") and tab.count(css(".album li")) == 14
  expect ledger(tab) == ["1,874 g", "0 g", "126 g", "2,000 g"]
  tab.click("Bake another")
  expect tab.texts(css(".best")) == ["Your best is 1,874 g"] and tab.count(css(".album li")) == 0
}
