import test_tabs { BrowserTab, TestColor, css, open_tab, wait }
import ./player {
  aim_strip, close_first_gap, drag, eat_first_strip, gauges, get_verdict, ledger, point_at,
  press_times, rehearsals, rehearse_first_strip, save_game, saved_game, sight_at, start_drag,
}
import ./rules/champion
import ./rules/game { Game, family_recipe }
import ./rules/helpers { upright_strip }
import ./rules/knife { Knife }
import ./rules/plane { Point, Segment, distance, origin, point, slide }
import ./screen { Sight, close_view, close_view_on, drag_spots, spot, whole_view }

with test_tabs

fn open_closer() -> BrowserTab {
  tab = open_tab("/")
  tab.click("Closer")
  tab
}

fn is_closer(tab: BrowserTab) -> Bool { tab.attribute("Closer", "aria-pressed") == "true" }

// The colors at some spots that are all left of the middle.
fn left_side(tab: BrowserTab) -> List<TestColor> {
  spots = [spot(-13.0, 4.0), spot(-40.0, 30.0), spot(-70.0, -50.0), spot(-120.0, 20.0)]
  spots.map(it => it.color(tab))
}

// The middle cherry has a radius of 9 mm.
fn has_whole_cherry_in_middle(tab: BrowserTab) -> Bool {
  [-9.6, -8.4, 8.4, 9.6].map(x => sight_at(tab, x, 0.0, close_view))
    == [:cake, :cherry, :cherry, :cake]
}

test "Closer shows the middle cherry twice as wide, and then the picture as it was" {
  tab = open_tab("/")
  before = left_side(tab)
  expect not is_closer(tab) and sight_at(tab, 16.8, 0.0) == :cake
  tab.click("Closer")
  expect is_closer(tab) and tab.is_enabled("Eat 127 g") and has_whole_cherry_in_middle(tab)
  tab.click("Closer")
  expect not is_closer(tab) and left_side(tab) == before
}

test "a strip that's drawn at the same spot is half as far from the middle" {
  tab = open_tab("/")
  drag_spots(tab, spot(70.0, -60.0), spot(70.0, 60.0))
  expect tab.is_enabled("Eat 91 g")
  tab.click("Closer")
  expect tab.is_enabled("Eat 91 g")
  drag_spots(tab, spot(70.0, -60.0), spot(70.0, 60.0))
  expect tab.is_enabled("Eat 119 g")
}

test "the same drag moves a piece half as far, and the view holds still" {
  is_switched_on = each(false, true)
  tab = if is_switched_on { open_closer() } else { open_tab("/") }
  eat_first_strip(tab)
  tab.click("Hints")
  before = left_side(tab)
  drag_spots(tab, spot(50.0, 0.0), spot(46.0, 0.0))
  expect left_side(tab) == before
  tab.click("Hints")
  expect gauges(tab)
    == if is_switched_on { ["8.0 mm", "8.7 mm", "4.0 mm"] } else { ["6.0 mm", "7.0 mm", "4.0 mm"] }
}

test "the arrows take the same steps, and switching keeps the measurements and Undo" {
  tab = open_closer()
  eat_first_strip(tab)
  press_times(tab, "left", 3)
  expect gauges(tab) == ["7.0 mm", "7.8 mm", "4.0 mm"]
  tab.click("Closer")
  expect gauges(tab) == ["7.0 mm", "7.8 mm", "4.0 mm"]
  tab.click("Undo")
  expect gauges(tab)[0] == "8.0 mm"
}

// With the starting strip's gap closed, the cake's middle is on the seam.
const seam = point(-5.0, 0.0)

// This goes by what's then left of the middle cherry, which is from x = -9 to -1.
fn is_centered_on(tab: BrowserTab, middle: Point) -> Bool {
  [-10.0, -8.0, -2.0, 0.0].map(x => sight_at(tab, x, 0.0, close_view_on(middle)))
    == [:cake, :cherry, :cherry, :cake]
}

test "it's centered on the cake as it lies when it's switched on, and at a reload" {
  set_time_limit(2m)
  tab = open_closer()
  tab.set_reduced_motion(true)
  tab.click(each("Eat 127 g", "Rehearse"))
  close_first_gap(tab, close_view)
  expect is_centered_on(tab, origin)
  if each(false, true) { tab.reload() } else { tab.double_click("Closer") }
  expect is_closer(tab) and is_centered_on(tab, seam)
}

// The gap is marked on its face at x = 5. On the screen, the ring's radius is 7.5, and the label,
// which is 8 high and about 30 wide, starts 9 from its middle.
test "a mark and its words keep their size" {
  tab = open_tab("/")
  eat_first_strip(tab)
  for seen_in in [whole_view, close_view] {
    x = seen_in.spot_of(point(5.0, 0.0)).x
    expect spot(x, 7.5).sight(tab) == :red_mark
    expect spot(x + 25.0, 3.0).sight(tab) == :pale and spot(x + 25.0, 5.5).sight(tab) == :cake
    expect spot(x + 45.0, 0.0).sight(tab) == :cake
    tab.click("Closer")
  }
}

// The gap's right-hand face is at x = 65, which is 5 mm from the picture's edge.
test "a label near the edge of the close view goes on the side that has room" {
  tab = open_closer()
  tab.set_reduced_motion(true)
  aim_strip(tab, 60.0, 10, close_view)
  expect sight_at(tab, 50.0, -1.5, close_view) != :pale
  tab.click("Eat 102 g")
  expect sight_at(tab, 50.0, -1.5, close_view) == :pale
}

// The middle of each such patch on a line of spots 9 inside the top edge, or the right-hand one.
fn patches_of(tab: BrowserTab, mark: Sight, is_top: Bool = true) -> List<F64> {
  var patches = List<(Int, Int)>()
  for along in -60..=60 by 2 {
    at = if is_top { spot(F64(along), -131.0) } else { spot(131.0, F64(along)) }
    if at.sight(tab) != mark { continue }
    start = if patches.last()?.1 == along - 2 { patches.remove(patches.size - 1).0 } else { along }
    patches.push((start, along))
  }

  patches.map(((start, end)) => F64(start + end) / 2.0)
}

// An arrow's head is wider than its shaft.
fn points_up(tab: BrowserTab, x: F64, mark: Sight) -> Bool {
  spot(x - 3.0, -131.5).sight(tab) == mark
    and spot(x, -127.0).sight(tab) == mark
    and spot(x - 3.0, -127.0).sight(tab) != mark
}

// The notch is at the top of the seam, 100 mm from the middle.
fn with_hidden_notch() -> BrowserTab {
  tab = open_tab("/")
  eat_first_strip(tab)
  close_first_gap(tab)
  for key in ["e", "right", "right", "up"] { tab.press(key) }
  tab.click("Closer")
  tab
}

test "an amber arrow points up to a hidden flaw that won't pass next year" {
  set_time_limit(2m)
  tab = with_hidden_notch()
  expect gauges(tab) == ["5.7 mm", "5.6 mm", "4.0 mm"]
  [x] = patches_of(tab, :amber_mark) else panic("there isn't just one arrow")
  expect points_up(tab, x, :amber_mark)
}

test "an arrow points to the old flaw that the close view hides, when its ring would show" {
  set_time_limit(2m)
  tab = with_hidden_notch()
  get_verdict(tab)
  tab.click("On to year 2")
  expect gauges(tab) == ["5.7 mm", "5.6 mm", "4.0 mm"]
  [x] = patches_of(tab, :red_mark) else panic("there isn't just one arrow")
  expect x.abs() < 6.0 and points_up(tab, x, :red_mark)

  tab.click("Closer")
  expect patches_of(tab, :red_mark) == []
    and (any y in -110..-104 { sight_at(tab, -2.0, F64(y)) == :red_mark })
  tab.click("Closer")
  tab.click("Hints")
  expect patches_of(tab, :red_mark) == []
}

// The rings are at x = 85, with y = 0 and 32.5 either way. So the arrows are 131 / 85 of that from
// the middle.
test "three hidden rings get three arrows, and a press goes through them" {
  set_time_limit(2m)
  tab = open_tab("/")
  tab.set_frame_rate(10)
  aim_strip(tab, 100.0, 30)
  tab.click("Closer")
  tab.click("Eat 68 g")

  // No ring shows while the portion is being chewed.
  expect spot(131.0, 0.0).sight(tab) != :red_mark
  wait(1s)
  expect gauges(tab) == ["30+ mm", "30+ mm", "0.0 mm"]
  arrows = patches_of(tab, :red_mark, is_top: false)
  expect arrows.size == 3 and every i, y in [-50.0, 0.0, 50.0] { arrows[i].is_near(y, 2.5) }

  drag_spots(tab, spot(131.0, 0.0), spot(121.0, 0.0))
  expect saved_game(tab).cake.pieces()[0].place.shift.x.is_near(-5.0, 0.1)
}

// A level strip weighs 127 g through the middle, and 121 g at 30 mm from it.
test "close up, the knife's band follows the pointer, and a press beside it draws a new line" {
  tab = open_closer()
  drag(tab, (-50.0, 0.0), (50.0, 0.0), close_view)
  drag(tab, (0.0, 4.5), (0.0, 34.5), close_view)
  expect tab.is_enabled("Eat 121 g")
  drag(tab, (0.0, 24.5), (0.0, -25.0), close_view)
  expect tab.is_enabled("Eat 127 g")
}

// Swung level with the first handle, the second gives a strip at 30 mm from the middle. A new
// upright line there is 7 mm from it.
test "close up, a handle keeps its size, and is taken from no farther away on the screen" {
  (x, button) = each((10.0, "Eat 121 g"), (14.0, "Eat 127 g"))
  tab = open_closer()
  drag_spots(tab, spot(-100.0, -60.0), spot(0.0, 60.0))
  expect spot(4.0, 60.0).sight(tab) == :gold and spot(8.0, 60.0).sight(tab) != :gold
  drag_spots(tab, spot(x, 60.0), spot(x, -60.0))
  expect tab.is_enabled(button)
}

// The handle is 4 mm beyond the picture's edge, and the press is on the band, 5 mm from it. So the
// whole knife is carried to the middle. Swung by that handle, it would weigh 122 g.
test "a handle that's outside the picture isn't taken hold of" {
  tab = open_tab("/")
  drag(tab, (30.0, 0.0), (30.0, 74.0))
  tab.click("Closer")
  drag(tab, (30.0, 69.0), (0.0, 69.0), close_view)
  expect tab.is_enabled("Eat 127 g")
}

// The halves are moved 20 mm apart, above and below the middle. The upper one's side then reaches
// from y = -15 to -6, and the lower one's top starts at 15.
test "close up, a piece is taken by its top or its side, and not from the bare plate" {
  set_time_limit(2m)
  (y, taken) = each((-20.0, some(1)), (-6.5, some(1)), (4.0, none), (10.0, some(0)))
  var game = Game(family_recipe)
  game.eat(Knife { ..upright_strip(0.0, 10), from: point(120.0, 0.0), to: point(-120.0, 0.0) })
  for index, down in [10.0, -10.0] { game.push(index, slide(point(0.0, down)), :key) }
  tab = open_tab("/")
  save_game(tab, game)
  tab.click("Closer")
  drag(tab, (0.0, y), (10.0, y), close_view)
  if taken is some(index) { game.push(index, slide(point(10.0, 0.0)), :hand) }
  for i, chunk in saved_game(tab).cake.chunks {
    expect distance(chunk.hull()[0], game.cake.chunks[i].hull()[0]) < 0.1
  }
}

// An album picture reaches 114 mm each way, and the cake that passed is 190 mm wide.
test "a rehearsed cake passes, the album has all of it, and year 2 is centered on the seam" {
  set_time_limit(2m)
  tab = open_closer()
  rehearse_first_strip(tab)
  close_first_gap(tab, close_view)
  tab.click("Do it for real")
  expect gauges(tab) == ["0.0 mm", "3.5 mm", "0.0 mm"] and is_centered_on(tab, origin)
  get_verdict(tab)
  expect tab.is_visible("She took it back as whole") and ledger(tab)[0] == "127 g"
  picture = css(".album canvas")
  scale = tab.bounding_box(picture).width / 228.0
  expect [9.0, 24.0, 204.0, 219.0].map(x => tab.color_at(picture, x * scale, 110.0 * scale).a > 200)
    == [false, true, true, false]

  tab.click("On to year 2")

  // The knife starts on the seam, and would tint the cherry.
  aim_strip(tab, 45.0, 10, close_view_on(seam))
  expect is_closer(tab) and is_centered_on(tab, seam)
}

test "it holds still through a second portion, Undo and putting a rehearsal back" {
  set_time_limit(2m)
  tab = open_closer()
  eat_first_strip(tab)
  close_first_gap(tab, close_view)
  aim_strip(tab, 50.0, 5, close_view)
  tab.click("Rehearse")
  for key in ["right", "right", "ctrl+z"] { tab.press(key) }
  expect is_centered_on(tab, origin)
  tab.click("Put it back")
  expect is_centered_on(tab, origin)
}

// The flaw is at x = 85, which is outside the close view. Her ring has a radius of 9.
test "she points to a flaw on the whole table, and the close view is back for the next game" {
  set_time_limit(2m)
  tab = open_tab("/")
  aim_strip(tab, 100.0, 30)
  tab.click("Closer")
  tab.click("Eat 68 g")
  get_verdict(tab)
  for (x, y) in [(76.0, 0.0), (94.0, 0.0), (85.0, -9.0)] { expect sight_at(tab, x, y) == :red_mark }
  tab.click("Same cake again")
  expect is_closer(tab) and has_whole_cherry_in_middle(tab)
}

test "a new game is centered afresh, wherever it was started" {
  set_time_limit(2m)
  tab = open_tab("/")
  eat_first_strip(tab)
  close_first_gap(tab)
  tab.click("Closer")
  if each(false, true) {
    tab.click("New cake")
    tab.click("Give it up")
  } else {
    save_game(tab, Game(family_recipe))
  }

  expect has_whole_cherry_in_middle(tab)
}

test "another tab's switch is followed here, on the cake as it lies" {
  set_time_limit(2m)
  tab = open_tab("/")
  eat_first_strip(tab)
  close_first_gap(tab)
  open_tab("/").click("Closer")
  wait(100ms)
  expect is_closer(tab) and is_centered_on(tab, seam)
}

test "C switches views once for each press, and not during a drag" {
  tab = open_tab("/")
  tab.press("ctrl+c")
  expect not is_closer(tab)
  tab.key_down("c")
  for _ in 0..2 {
    tab.key_repeat("c")
    expect is_closer(tab)
  }

  tab.key_up("c")
  start_drag(tab, (35.0, -30.0), (35.0, 30.0), close_view)
  tab.press("c")
  tab.pointer_up()
  expect is_closer(tab) and tab.is_enabled("Eat 119 g")
  tab.press("c")
  expect not is_closer(tab)
}

// The icing's outer ring is 91 mm from the middle of the whole table.
test "a switch in the middle of a drag moves nothing, and shows when the drag is over" {
  set_time_limit(2m)
  tab = open_tab("/")
  eat_first_strip(tab)
  start_drag(tab, (50.0, 0.0), (48.0, 0.0))
  if each(false, true) {
    tab.press_in("Closer", "enter")
  } else {
    tab.store(:local, "closer", "true")
  }

  expect spot(-91.0, 0.0).sight(tab) == :pale and gauges(tab)[0] == "8.0 mm"
  point_at(tab, 46.0, 0.0)
  tab.pointer_up()
  expect gauges(tab) == ["6.0 mm", "7.0 mm", "4.0 mm"]
  expect is_closer(tab) and spot(-91.0, 0.0).sight(tab) == :cake
}

// What's saved, and what the page says about it.
fn standing(tab: BrowserTab) -> List<Text> {
  [tab.stored(:local, "game") else "", "{tab.is_enabled("Undo")}"]
    + gauges(tab)
    + ledger(tab)
    + rehearsals(tab)
}

test "switching changes neither a rehearsal nor the real pushes behind it" {
  set_time_limit(2m)
  tab = open_tab("/")
  eat_first_strip(tab)
  tab.press("left")
  aim_strip(tab, -50.0, 6)
  tab.press("r")
  for key in ["right", "e", "ctrl+z"] {
    tab.press(key)
    before = standing(tab)
    tab.press("c")
    expect standing(tab) == before
  }

  tab.press("b")
  expect is_closer(tab) and tab.is_enabled("Eat 67 g") and gauges(tab)[0] == "9.0 mm"
  tab.press("ctrl+z")
  expect gauges(tab)[0] == "10.0 mm"
}

// Year 13 of the champion's game, with the small cake pushed against the table's right-hand edge.
fn at_the_edge() -> Game {
  var game = champion.mended_in(13)
  for _ in 0..30 {
    for index in 0..game.cake.chunks.size { game.push(index, slide(point(5.0, 0.0)), :key) }
  }

  game
}

test "close up, a cut is on the line that was drawn, even from beyond the table's edge" {
  set_time_limit(2m)
  (from, to) =
    each((spot(136.0, -100.0), spot(-60.0, 50.0)), (spot(-90.0, -20.0), spot(138.0, 110.0)))
  game = at_the_edge()
  seen_in = close_view_on(game.cake.center())
  expect seen_in.place_at(spot(136.0, 0.0)).x > 150.0
  tab = open_closer()
  save_game(tab, game)
  tab.click("Strip")
  tab.type("Width", "18")
  drag_spots(tab, from, to)
  tab.click("Rehearse")
  knife = (saved_game(tab).rehearsal else panic("it wasn't rehearsed")).knife
  drawn = Segment { from: seen_in.place_at(from), to: seen_in.place_at(to) }
  expect drawn.distance_to(knife.from) < 0.2 and drawn.distance_to(knife.to) < 0.2
}
