import random
import test_tabs { BrowserTab, open_tab }
import ./player {
  drag, eat_first_strip, finger_down, finger_move, gauges, ledger, press_times, saved_game,
  sight_at,
}
import ./rules/plane { Point, distance }

with test_tabs

fn after_eating() -> BrowserTab {
  tab = open_tab("/")
  eat_first_strip(tab)
  tab
}

fn is_open(tab: BrowserTab) -> Bool { sight_at(tab, 0.0, 25.0) == :pale }

test "a half that's shoved across closes the gap and goes no farther, and Undo puts it back" {
  tab = after_eating()
  expect is_open(tab) and tab.is_disabled("Undo")
  drag(tab, (50.0, 0.0), (20.0, 0.0))
  expect not is_open(tab)
  expect sight_at(tab, 87.0, 0.0) == :cake and sight_at(tab, 93.0, 0.0) == :pale

  tab.click("Undo")
  expect is_open(tab) and tab.is_disabled("Undo")
  expect ledger(tab) == ["0 g", "127 g", "1,873 g", "2,000 g"]
}

test "the half that's pressed is the one that moves" {
  tab = after_eating()
  drag(tab, (-50.0, 0.0), (-40.0, 0.0))
  expect sight_at(tab, -97.0, 0.0) == :pale and sight_at(tab, 97.0, 0.0) == :cake
}

test "turning clockwise, by the knob or the button, opens the top of the gap" {
  tab = after_eating()
  expect sight_at(tab, 9.0, -75.0) == :cake
  drag(tab, (117.0, 0.0), (117.0, 10.0))
  expect sight_at(tab, 9.0, -75.0) == :pale
  tab.click("Undo")
  expect sight_at(tab, 9.0, -75.0) == :cake
  for _ in 0..8 { tab.click("Turn right") }
  expect sight_at(tab, 9.0, -75.0) == :pale
}

test "a drag that's interrupted leaves the chunk where it was" {
  tab = after_eating()
  finger_down(tab, 50.0, 0.0)
  finger_move(tab, 40.0, 0.0)
  expect not is_open(tab)
  tab.cancel_touch()
  expect is_open(tab) and tab.is_disabled("Undo")
}

test "a second finger neither takes over a drag nor ends it" {
  tab = after_eating()
  finger_down(tab, 50.0, 0.0)
  finger_down(tab, -50.0, 0.0, finger: 2)
  finger_move(tab, -80.0, 0.0, finger: 2)
  tab.finger_up(finger: 2)
  finger_move(tab, 40.0, 0.0)
  tab.finger_up()
  expect not is_open(tab) and sight_at(tab, -97.0, 0.0) == :cake
}

test "a second helping comes out of the same appetite, and can't be undone" {
  tab = after_eating()
  drag(tab, (50.0, 0.0), (40.0, 0.0))
  tab.click("Strip")
  drag(tab, (-80.0, 30.0), (80.0, 30.0))
  expect tab.is_visible("Even you couldn't. You have room for 73 g this year.")
  tab.type("Width", "5")
  tab.click("Eat 58 g")
  expect ledger(tab) == ["0 g", "185 g", "1,815 g", "2,000 g"]
  expect tab.is_disabled("Undo") and tab.is_disabled("Strip")
}

fn saved_corners(tab: BrowserTab) -> List<Point> {
  saved_game(tab).cake.pieces().flat_map(it => it.outline())
}

fn has_moved(before: [Point], after: [Point]) -> Bool {
  any i, corner in before { distance(corner, after[i]) > 0.001 }
}

// The chunk starts against the other half, or against the table's edge.
test "each Undo goes back to the place before, whichever pushes were blocked" {
  set_time_limit(2m)
  var rng = random.new(each(0..2))
  tab = after_eating()
  var places: List<List<Point>> = [saved_corners(tab)]
  drag(tab, (50.0, 0.0), (each(20.0, 130.0), 0.0))
  places.push(saved_corners(tab))
  for _ in 0..12 {
    match rng.below(4) {
      0 => drag(tab, (60.0, 0.0), (58.0, 0.0))
      else => tab.press(["left", "left", "right", "right", "up", "e"][rng.below(6)])
    }

    if has_moved(places[places.size - 1], saved_corners(tab)) { places.push(saved_corners(tab)) }
  }

  for place in reverse places[..places.size - 1] {
    tab.click("Undo")
    expect not has_moved(place, saved_corners(tab))
  }

  expect tab.is_disabled("Undo")
}

test "Undo takes back the last 200 pushes, and no more" {
  set_time_limit(5m)
  tab = after_eating()
  press_times(tab, "left", 3)
  for _ in 0..100 {
    for key in ["right", "left"] { tab.press(key) }
  }

  press_times(tab, "ctrl+z", 199)
  expect gauges(tab)[0] == "8.0 mm"
  tab.click("Undo")
  expect tab.is_disabled("Undo") and gauges(tab) == ["7.0 mm", "7.8 mm", "4.0 mm"]
}
