// Places here are spots on the screen, from -140 to 140 across the picture in either view.
import test_tabs { BrowserTab, TestColor, css, open_tab, wait }
import ./player {
  aim_strip, close_first_gap, color_at, drag, eat_first_strip, gauges, get_verdict, ledger,
  point_at, press_times, rehearsals, rehearse_first_strip, save_game, saved_game, sight_at,
  start_drag,
}
import ./rules/champion
import ./rules/game { Game, family_recipe }
import ./rules/helpers { upright_strip }
import ./rules/knife { Knife }
import ./rules/plane { Segment, distance, point, slide }

with test_tabs

fn open_closer() -> BrowserTab {
  tab = open_tab("/")
  tab.click("Closer")
  tab
}

fn is_closer(tab: BrowserTab) -> Bool { tab.attribute("Closer", "aria-pressed") == "true" }

// The colors at some spots that are all left of the middle.
fn left_side(tab: BrowserTab) -> List<TestColor> {
  [(-13.0, 4.0), (-40.0, 30.0), (-70.0, -50.0), (-120.0, 20.0)].map(((x, y)) => color_at(tab, x, y))
}

// The middle cherry has a radius of 9 mm.
test "Closer shows the middle cherry twice as wide, and then the picture as it was" {
  tab = open_tab("/")
  before = left_side(tab)
  expect not is_closer(tab) and sight_at(tab, 16.8, 0.0) == :cake
  tab.click("Closer")
  expect is_closer(tab) and tab.is_enabled("Eat 127 g")
  for side in [-1.0, 1.0] {
    expect sight_at(tab, 16.8 * side, 0.0) == :cherry and sight_at(tab, 19.2 * side, 0.0) == :cake
  }

  tab.click("Closer")
  expect not is_closer(tab) and left_side(tab) == before
}

test "a strip that's drawn at the same spot is half as far from the middle" {
  tab = open_tab("/")
  aim_strip(tab, 70.0, 10)
  expect tab.is_enabled("Eat 91 g")
  tab.click("Closer")
  expect tab.is_enabled("Eat 91 g")
  aim_strip(tab, 70.0, 10)
  expect tab.is_enabled("Eat 119 g")
}

test "the same drag moves a piece half as far, and the view holds still" {
  is_switched_on = each(false, true)
  tab = if is_switched_on { open_closer() } else { open_tab("/") }
  eat_first_strip(tab)
  tab.click("Hints")
  before = left_side(tab)
  drag(tab, (50.0, 0.0), (46.0, 0.0))
  expect left_side(tab) == before
  tab.click("Hints")
  expect gauges(tab)
    == if is_switched_on { ["8.0 mm", "8.7 mm", "4.0 mm"] } else { ["6.0 mm", "7.0 mm", "4.0 mm"] }
}

test "the arrows take the same steps, and switching keeps the measurements and Undo" {
  tab = open_closer()
  eat_first_strip(tab)
  press_times(tab, "left", 3)
  expect gauges(tab) == ["7.0 mm", "7.8 mm", "4.0 mm"]
  tab.click("Closer")
  expect gauges(tab) == ["7.0 mm", "7.8 mm", "4.0 mm"]
  tab.click("Undo")
  expect gauges(tab)[0] == "8.0 mm"
}

// With the gap closed, the cake's middle is on the seam, which is at x = -5.
test "it's centered on the cake as it lies when it's switched on, and at a reload" {
  set_time_limit(2m)
  tab = open_closer()
  tab.set_reduced_motion(true)
  tab.click(each("Eat 127 g", "Rehearse"))
  drag(tab, (50.0, 0.0), (20.0, 0.0))
  expect has_cherry_at(tab, -10.0)
  if each(false, true) { tab.reload() } else { tab.double_click("Closer") }
  expect is_closer(tab) and has_cherry_at(tab, 0.0)
}

// Whether what's left of the middle cherry, which is 8 mm wide, is seen close up at this spot.
fn has_cherry_at(tab: BrowserTab, x: F64) -> Bool {
  [-10.0, -6.0, 6.0, 10.0].map(it => sight_at(tab, x + it, 0.0)) == [:cake, :cherry, :cherry, :cake]
}

// The gap is marked on its face at x = 5. The ring's radius is 7.5, and the label, which is 8 high
// and about 30 wide, starts 9 from its middle.
test "a mark and its words keep their size" {
  tab = open_tab("/")
  eat_first_strip(tab)
  for x in [5.0, 10.0] {
    expect sight_at(tab, x, 7.5) == :red_mark
    expect sight_at(tab, x + 25.0, 3.0) == :pale and sight_at(tab, x + 25.0, 5.5) == :cake
    expect sight_at(tab, x + 45.0, 0.0) == :cake
    tab.click("Closer")
  }
}

// The gap's right-hand face is at x = 65, which is 10 from the picture's edge.
test "a label near the edge of the close view goes on the side that has room" {
  tab = open_closer()
  tab.set_reduced_motion(true)
  aim_strip(tab, 120.0, 10)
  expect sight_at(tab, 100.0, -3.0) != :pale
  tab.click("Eat 102 g")
  expect sight_at(tab, 100.0, -3.0) == :pale
}

// The middle of each red patch on a line that runs 9 inside the top edge, or the right-hand one.
fn red_along(tab: BrowserTab, is_top: Bool) -> List<F64> {
  var patches = List<(Int, Int)>()
  for spot in -60..=60 by 2 {
    sight = if is_top { sight_at(tab, F64(spot), -131.0) } else { sight_at(tab, 131.0, F64(spot)) }
    if sight != :red_mark { continue }
    start = if patches.last()?.1 == spot - 2 { patches.remove(patches.size - 1).0 } else { spot }
    patches.push((start, spot))
  }

  patches.map(((start, end)) => F64(start + end) / 2.0)
}

// The notch is at the top of the seam, 100 mm from the middle.
test "an arrow points to the old flaw that the close view hides, when its ring would show" {
  set_time_limit(2m)
  tab = open_tab("/")
  eat_first_strip(tab)
  close_first_gap(tab)
  for key in ["e", "right", "right", "up"] { tab.press(key) }
  tab.click("Closer")
  get_verdict(tab)
  tab.click("On to year 2")
  expect gauges(tab) == ["5.7 mm", "5.6 mm", "4.0 mm"]
  [x] = red_along(tab, true) else panic("there isn't just one arrow")

  // Its head is wider than its shaft, and is the upper part.
  expect x.abs() < 6.0 and sight_at(tab, x - 3.0, -131.5) == :red_mark
  expect sight_at(tab, x, -127.0) == :red_mark and sight_at(tab, x - 3.0, -127.0) != :red_mark

  tab.click("Closer")
  expect red_along(tab, true) == []
    and (any y in -110..-104 { sight_at(tab, -2.0, F64(y)) == :red_mark })
  tab.click("Closer")
  tab.click("Hints")
  expect red_along(tab, true) == []
}

// The rings are at x = 85, with y = 0 and 32.5 either way. So the arrows are 131 / 85 of that from
// the middle.
test "three hidden rings get three arrows, and a press goes through them" {
  set_time_limit(2m)
  tab = open_tab("/")
  tab.set_frame_rate(10)
  aim_strip(tab, 100.0, 30)
  tab.click("Closer")
  tab.click("Eat 68 g")

  // No ring shows while the portion is being chewed.
  expect sight_at(tab, 131.0, 0.0) != :red_mark
  wait(1s)
  expect gauges(tab) == ["30+ mm", "30+ mm", "0.0 mm"]
  arrows = red_along(tab, false)
  expect arrows.size == 3 and every i, y in [-50.0, 0.0, 50.0] { arrows[i].is_near(y, 2.5) }

  drag(tab, (131.0, 0.0), (121.0, 0.0))
  expect saved_game(tab).cake.pieces()[0].place.shift.x.is_near(-5.0, 0.1)
}

// A level strip weighs 127 g through the middle, and 121 g at 30 mm from it.
test "close up, the knife's band follows the pointer, and a press beside it draws a new line" {
  tab = open_closer()
  drag(tab, (-100.0, 0.0), (100.0, 0.0))
  drag(tab, (0.0, 9.0), (0.0, 69.0))
  expect tab.is_enabled("Eat 121 g")
  drag(tab, (0.0, 49.0), (0.0, -50.0))
  expect tab.is_enabled("Eat 127 g")
}

// Swung level with the first handle, the second gives a strip at 30 mm from the middle. A new
// upright line there is 7 mm from it.
test "close up, a handle keeps its size, and is taken from no farther away on the screen" {
  (x, button) = each((10.0, "Eat 121 g"), (14.0, "Eat 127 g"))
  tab = open_closer()
  drag(tab, (-100.0, -60.0), (0.0, 60.0))
  expect sight_at(tab, 4.0, 60.0) == :gold and sight_at(tab, 8.0, 60.0) != :gold
  drag(tab, (x, 60.0), (x, -60.0))
  expect tab.is_enabled(button)
}

// The handle is 4 mm beyond the picture's edge, and the press is on the band, 5 mm from it. So the
// whole knife is carried to the middle. Swung by that handle, it would weigh 122 g.
test "a handle that's outside the picture isn't taken hold of" {
  tab = open_tab("/")
  drag(tab, (30.0, 0.0), (30.0, 74.0))
  tab.click("Closer")
  drag(tab, (60.0, 138.0), (0.0, 138.0))
  expect tab.is_enabled("Eat 127 g")
}

// The halves are moved 20 mm apart, above and below the middle. The upper one's side then reaches
// from y = -15 to -6, and the lower one's top starts at 15.
test "close up, a piece is taken by its top or its side, and not from the bare plate" {
  set_time_limit(2m)
  (y, taken) = each((-40.0, some(1)), (-13.0, some(1)), (8.0, none), (20.0, some(0)))
  var game = Game(family_recipe)
  game.eat(Knife { ..upright_strip(0.0, 10), from: point(120.0, 0.0), to: point(-120.0, 0.0) })
  for index, down in [10.0, -10.0] { game.push(index, slide(point(0.0, down)), :key) }
  tab = open_tab("/")
  save_game(tab, game)
  tab.click("Closer")
  drag(tab, (0.0, y), (20.0, y))
  if taken is some(index) { game.push(index, slide(point(10.0, 0.0)), :hand) }
  for i, chunk in saved_game(tab).cake.chunks {
    expect distance(chunk.hull()[0], game.cake.chunks[i].hull()[0]) < 0.1
  }
}

// An album picture reaches 114 mm each way, and the cake that passed is 190 mm wide.
test "a rehearsed cake passes, the album has all of it, and year 2 is centered on the seam" {
  set_time_limit(2m)
  tab = open_closer()
  rehearse_first_strip(tab)
  drag(tab, (50.0, 0.0), (20.0, 0.0))
  tab.click("Do it for real")
  expect gauges(tab) == ["0.0 mm", "3.5 mm", "0.0 mm"] and has_cherry_at(tab, -10.0)
  get_verdict(tab)
  expect tab.is_visible("She took it back as whole") and ledger(tab)[0] == "127 g"
  picture = css(".album canvas")
  scale = tab.bounding_box(picture).width / 228.0
  expect [9.0, 24.0, 204.0, 219.0].map(x => tab.color_at(picture, x * scale, 110.0 * scale).a > 200)
    == [false, true, true, false]

  tab.click("On to year 2")

  // The knife starts on the seam, and would tint the cherry.
  aim_strip(tab, 100.0, 10)
  expect is_closer(tab) and has_cherry_at(tab, 0.0)
}

test "it holds still through a second portion, Undo and putting a rehearsal back" {
  set_time_limit(2m)
  tab = open_closer()
  eat_first_strip(tab)
  drag(tab, (50.0, 0.0), (20.0, 0.0))
  aim_strip(tab, 100.0, 5)
  tab.click("Rehearse")
  for key in ["right", "right", "ctrl+z"] { tab.press(key) }
  expect has_cherry_at(tab, -10.0)
  tab.click("Put it back")
  expect has_cherry_at(tab, -10.0)
}

// The flaw is at x = 85, which is outside the close view. Her ring has a radius of 9.
test "she points to a flaw on the whole table, and the close view is back for the next game" {
  set_time_limit(2m)
  tab = open_tab("/")
  aim_strip(tab, 100.0, 30)
  tab.click("Closer")
  tab.click("Eat 68 g")
  get_verdict(tab)
  for (x, y) in [(76.0, 0.0), (94.0, 0.0), (85.0, -9.0)] { expect sight_at(tab, x, y) == :red_mark }
  tab.click("Same cake again")
  expect is_closer(tab) and has_whole_cherry_in_middle(tab)
}

fn has_whole_cherry_in_middle(tab: BrowserTab) -> Bool {
  [-19.2, -16.8, 16.8, 19.2].map(x => sight_at(tab, x, 0.0)) == [:cake, :cherry, :cherry, :cake]
}

test "a new game is centered afresh, wherever it was started" {
  set_time_limit(2m)
  tab = open_tab("/")
  eat_first_strip(tab)
  close_first_gap(tab)
  tab.click("Closer")
  if each(false, true) {
    tab.click("New cake")
    tab.click("Give it up")
  } else {
    save_game(tab, Game(family_recipe))
  }

  expect has_whole_cherry_in_middle(tab)
}

test "another tab's switch is followed here, on the cake as it lies" {
  set_time_limit(2m)
  tab = open_tab("/")
  eat_first_strip(tab)
  close_first_gap(tab)
  open_tab("/").click("Closer")
  wait(100ms)
  expect is_closer(tab) and has_cherry_at(tab, 0.0)
}

test "C switches views once for each press, and not during a drag" {
  tab = open_tab("/")
  tab.press("ctrl+c")
  expect not is_closer(tab)
  tab.key_down("c")
  for _ in 0..2 {
    tab.key_repeat("c")
    expect is_closer(tab)
  }

  tab.key_up("c")
  start_drag(tab, (70.0, -60.0), (70.0, 60.0))
  tab.press("c")
  tab.pointer_up()
  expect is_closer(tab) and tab.is_enabled("Eat 119 g")
  tab.press("c")
  expect not is_closer(tab)
}

// The icing's outer ring is 91 mm from the middle of the whole table.
test "a switch in the middle of a drag moves nothing, and shows when the drag is over" {
  set_time_limit(2m)
  tab = open_tab("/")
  eat_first_strip(tab)
  start_drag(tab, (50.0, 0.0), (48.0, 0.0))
  if each(false, true) {
    tab.press_in("Closer", "enter")
  } else {
    tab.store(:local, "closer", "true")
  }

  expect sight_at(tab, -91.0, 0.0) == :pale and gauges(tab)[0] == "8.0 mm"
  point_at(tab, 46.0, 0.0)
  tab.pointer_up()
  expect gauges(tab) == ["6.0 mm", "7.0 mm", "4.0 mm"]
  expect is_closer(tab) and sight_at(tab, -91.0, 0.0) == :cake
}

// What's saved, and what the page says about it.
fn standing(tab: BrowserTab) -> List<Text> {
  [tab.stored(:local, "game") else "", "{tab.is_enabled("Undo")}"]
    + gauges(tab)
    + ledger(tab)
    + rehearsals(tab)
}

test "switching changes neither a rehearsal nor the real pushes behind it" {
  set_time_limit(2m)
  tab = open_tab("/")
  eat_first_strip(tab)
  tab.press("left")
  aim_strip(tab, -50.0, 6)
  tab.press("r")
  for key in ["right", "e", "ctrl+z"] {
    tab.press(key)
    before = standing(tab)
    tab.press("c")
    expect standing(tab) == before
  }

  tab.press("b")
  expect is_closer(tab) and tab.is_enabled("Eat 67 g") and gauges(tab)[0] == "9.0 mm"
  tab.press("ctrl+z")
  expect gauges(tab)[0] == "10.0 mm"
}

// Year 13 of the champion's game, with the small cake pushed against the table's right-hand edge.
fn at_the_edge() -> Game {
  var game = champion.mended_in(13)
  for _ in 0..30 {
    for index in 0..game.cake.chunks.size { game.push(index, slide(point(5.0, 0.0)), :key) }
  }

  game
}

// The picture is 140 mm across, so a spot's distance from its middle is twice the real one.
test "close up, a cut is on the line that was drawn, even from beyond the table's edge" {
  set_time_limit(2m)
  (from, to) = each(((136.0, -100.0), (-60.0, 50.0)), ((-90.0, -20.0), (138.0, 110.0)))
  game = at_the_edge()
  center = game.cake.center()
  expect center.x + 136.0 / 2.0 > 150.0
  tab = open_closer()
  save_game(tab, game)
  tab.click("Strip")
  tab.type("Width", "18")
  drag(tab, from, to)
  tab.click("Rehearse")
  knife = (saved_game(tab).rehearsal else panic("it wasn't rehearsed")).knife
  drawn = Segment {
    from: center + point(from.0, from.1) / 2.0,
    to: center + point(to.0, to.1) / 2.0,
  }

  expect drawn.distance_to(knife.from) < 0.2 and drawn.distance_to(knife.to) < 0.2
}
