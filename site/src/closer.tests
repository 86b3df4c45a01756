// Places here are spots on the screen, from -140 to 140 across the picture in either view.
import test_tabs { BrowserTab, TestColor, css, open_tab }
import ./player { aim_strip, color_at, drag, eat_first_strip, gauges, sight_at }

with test_tabs

fn open_closer() -> BrowserTab {
  tab = open_tab("/")
  tab.click("Closer")
  tab
}

fn is_closer(tab: BrowserTab) -> Bool { tab.attribute("Closer", "aria-pressed") == "true" }

// The colors at some spots that are all left of the middle.
fn left_side(tab: BrowserTab) -> List<TestColor> {
  [(-13.0, 4.0), (-40.0, 30.0), (-70.0, -50.0), (-120.0, 20.0)].map(((x, y)) => color_at(tab, x, y))
}

// The middle cherry has a radius of 9 mm.
test "Closer shows the middle cherry twice as wide, and then the picture as it was" {
  tab = open_tab("/")
  before = left_side(tab)
  expect not is_closer(tab) and sight_at(tab, 16.8, 0.0) == :cake
  tab.click("Closer")
  expect is_closer(tab) and tab.is_enabled("Eat 127 g")
  for side in [-1.0, 1.0] {
    expect sight_at(tab, 16.8 * side, 0.0) == :cherry and sight_at(tab, 19.2 * side, 0.0) == :cake
  }

  tab.click("Closer")
  expect not is_closer(tab) and left_side(tab) == before
}

test "a strip that's drawn at the same spot is half as far from the middle" {
  tab = open_tab("/")
  aim_strip(tab, 70.0, 10)
  expect tab.is_enabled("Eat 91 g")
  tab.click("Closer")
  expect tab.is_enabled("Eat 91 g")
  aim_strip(tab, 70.0, 10)
  expect tab.is_enabled("Eat 119 g")
}

test "the same drag moves a piece half as far, and the view holds still" {
  is_close = each(false, true)
  tab = if is_close { open_closer() } else { open_tab("/") }
  eat_first_strip(tab)
  tab.click("Hints")
  before = left_side(tab)
  drag(tab, (50.0, 0.0), (46.0, 0.0))
  expect left_side(tab) == before
  tab.click("Hints")
  expect gauges(tab)
    == if is_close { ["8.0 mm", "8.7 mm", "4.0 mm"] } else { ["6.0 mm", "7.0 mm", "4.0 mm"] }
}

test "the arrows take the same steps, and switching keeps the measurements and Undo" {
  tab = open_closer()
  eat_first_strip(tab)
  for _ in 0..3 { tab.press("left") }
  expect gauges(tab) == ["7.0 mm", "7.8 mm", "4.0 mm"]
  tab.click("Closer")
  expect gauges(tab) == ["7.0 mm", "7.8 mm", "4.0 mm"]
  tab.click("Undo")
  expect gauges(tab)[0] == "8.0 mm"
}

// With the gap closed, the cake's middle is on the seam, which is at x = -5.
test "it's centered on the cake as it lies when it's switched on, and at a reload" {
  set_time_limit(2m)
  tab = open_closer()
  tab.set_reduced_motion(true)
  tab.click(each("Eat 127 g", "Rehearse"))
  drag(tab, (50.0, 0.0), (20.0, 0.0))
  expect has_cherry_at(tab, -10.0)
  if each(false, true) { tab.reload() } else { tab.double_click("Closer") }
  expect is_closer(tab) and has_cherry_at(tab, 0.0)
}

// Whether what's left of the middle cherry, which is 8 mm wide, is seen close up at this spot.
fn has_cherry_at(tab: BrowserTab, x: F64) -> Bool {
  [-10.0, -6.0, 6.0, 10.0].map(it => sight_at(tab, x + it, 0.0)) == [:cake, :cherry, :cherry, :cake]
}
