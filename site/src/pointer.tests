// What's under the pointer is what it cuts or takes hold of.
import random
import test_tabs { BrowserTab, open_tab }
import ./player { aim_level_strip, eat_first_strip, gauges, press_times, save_game, saved_game }
import ./rules/game { Game, family_recipe }
import ./rules/helpers { painted_at, upright_strip }
import ./rules/plane { origin, polar }
import ./screen { View, close_view, close_view_on, drag_spots, spot, whole_view }

with test_tabs

// Drags, and gives how far each chunk's first corner went, in whole millimeters.
fn shifts_by(tab: BrowserTab, seen_in: View, from: Point, shift: Point) -> List<Point> {
  before = saved_game(tab).cake
  player.drag(tab, (from.x, from.y), (from.x + shift.x, from.y + shift.y), seen_in)
  after = saved_game(tab).cake
  List.filled_by(before.chunks.size, i => {
    moved = after.chunks[i].pieces[0].outline()[0] - before.chunks[i].pieces[0].outline()[0]
    moved.map(it => it.round())
  })
}

// The upper half is the first chunk. Its cut side shows from y = -5 to 4.
fn with_level_gap(seen_in: View) -> BrowserTab {
  tab = open_tab("/")
  tab.set_reduced_motion(true)
  aim_level_strip(tab, 0.0, 10)
  tab.click("Eat 127 g")
  if seen_in.is_close { tab.click("Closer") }
  tab
}

const rightward = point(10.0, 0.0)

test "a press on the upper half's cut side takes the upper half" {
  set_time_limit(2m)
  seen_in = each(whole_view, close_view)
  tab = with_level_gap(seen_in)
  for y in [-2.0, 2.0, 3.5] {
    expect shifts_by(tab, seen_in, point(-30.0, y), rightward) == [rightward, origin]
    tab.click("Undo")
  }

  expect shifts_by(tab, seen_in, point(-30.0, 7.0), rightward) == [origin, rightward]
}

// The left half, which is the second chunk, reaches x = -100.
test "a press on the bare plate takes a piece from 10 mm away, but not from 14" {
  tab = open_tab("/")
  eat_first_strip(tab)
  expect shifts_by(tab, whole_view, point(-114.0, 0.0), -rightward) == [origin, origin]
  expect tab.is_disabled("Undo")
  expect shifts_by(tab, whole_view, point(-110.0, 0.0), -rightward) == [origin, -rightward]
  expect gauges(tab) == ["20.0 mm", "20.3 mm", "4.0 mm"]
}

// The upper half's side ends at y = -16, and the lower half's top starts at y = 5.
test "the plate below a side takes its piece in either view, and other slack is halved close up" {
  set_time_limit(2m)
  seen_in = each(whole_view, close_view_on(point(0.0, -10.0)))
  tab = with_level_gap(whole_view)
  press_times(tab, "up", 20)
  if seen_in.is_close { tab.click("Closer") }
  expect shifts_by(tab, seen_in, point(-30.0, -14.0), rightward) == [rightward, origin]
  tab.click("Undo")
  expect shifts_by(tab, seen_in, point(-30.0, -11.0), rightward) == [origin, origin]
  expect shifts_by(tab, seen_in, point(-30.0, -3.0), rightward)
    == [origin, if seen_in.is_close { origin } else { rightward }]
}

// Once the lower half is chosen, its knob is at (0, 117), and its crust shows down to y = 109.
test "beside the knob, a press on a piece takes the piece, and one on the plate takes the knob" {
  (y, is_slid) = each((107.0, true), (113.0, false), (127.0, false))
  tab = with_level_gap(whole_view)
  player.drag(tab, (0.0, 50.0), (0.0, 50.0))
  shifts = shifts_by(tab, whole_view, point(0.0, y), rightward)
  expect shifts[0] == origin and shifts[1] != origin and (shifts[1] == rightward) == is_slid
}

// The presses are all near the gap, where tops and sides meet, and far from the knob.
test "whichever way a gap lies, a press takes the piece that's drawn under it" {
  set_time_limit(3m)
  seen_in = each(whole_view, close_view)
  var rng = random.new(0), taken = 0
  tab = with_level_gap(seen_in)
  for _ in 0..8 {
    angle = 7.0 * rng.float()
    var opened = Game(family_recipe)
    opened.eat(upright_strip(0.0, 4 + rng.below(10)).moved(turn_about(origin, angle)))
    along = polar(angle).perpendicular()
    for _ in 0..4 {
      at = along * (100.0 * rng.float() - 50.0) + point(0.0, 16.0 * rng.float() - 6.0)

      drawn = painted_at(opened.cake, at) else continue

      // A press is only as exact as a pixel.
      if [0.0, 2.0, 4.0].any(it => painted_at(opened.cake, at + polar(it, 0.5)) != drawn) {
        continue
      }

      save_game(tab, opened)
      shifts = shifts_by(tab, seen_in, at, along * 5.0)
      expect shifts[drawn] != origin and shifts[1 - drawn] == origin
      taken += 1
    }
  }

  expect taken >= 15
}

// Each line crosses the cake's middle part. It starts anywhere up to the picture's edge, and may
// end far outside it. A rehearsal saves the knife, so that it can be read back.
test "wherever a drag starts and ends, the knife is on the line that was drawn" {
  set_time_limit(3m)
  seen_in = each(whole_view, close_view)
  var rng = random.new(0)
  tab = open_tab("/")
  tab.resize(1100, 1100)  // This leaves room around the picture for the drag to end in.
  if seen_in.is_close { tab.click("Closer") }
  for _ in 0..8 {
    way = polar(7.0 * rng.float())
    start = way / way.max_abs_component() * (139.0 - 15.0 * rng.float())
    end = start.mix(polar(7.0 * rng.float(), 40.0), 1.0 + 1.5 * rng.float())
    (from, to) = (spot(start.x, start.y), spot(end.x, end.y))

    save_game(tab, Game(family_recipe))
    tab.reload()

    // This puts the knife out of the way, so that the drag can't take hold of it.
    if from.x.abs() < 20.0 { drag_spots(tab, spot(-60.0, 0.0), spot(60.0, 0.0)) }
    drag_spots(tab, from, to)
    tab.press("r")
    used = (saved_game(tab).rehearsal else panic("it wasn't rehearsed")).knife
    drawn = Segment { from: seen_in.place_at(from), to: seen_in.place_at(to) }
    expect drawn.distance_to(used.from) < 0.4 and drawn.distance_to(used.to) < 0.4
  }
}
