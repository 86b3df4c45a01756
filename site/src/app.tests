import random
import test_tabs { BrowserTab, css, open_tab, wait }
import ./player {
  aim_strip, close_first_gap, eat_first_strip, finger_down, finger_move, gauges, get_verdict,
  ledger, open_screen, pass_first_year, point_at, save_game, sight_at,
}
import ./rules/champion
import ./screen { close_view, whole_view }

with test_tabs

test "a first year goes as README.md shows it" {
  tab = open_tab("/")
  expect tab.is_visible("10 mm")
  eat_first_strip(tab)
  expect gauges(tab) == ["10.0 mm", "10.6 mm", "4.0 mm"]
  expect tab.is_visible("She overlooks up to 6.0 mm") and sight_at(tab, 5.0, 7.5) == :red_mark
  close_first_gap(tab)
  expect gauges(tab) == ["0.0 mm", "3.5 mm", "0.0 mm"] and tab.is_enabled("Hand it back")
  get_verdict(tab)
  expect tab.is_visible("She took it back as whole") and ledger(tab)[0] == "127 g"
  tab.click("On to year 2")
  expect tab.texts(css(".year")) == ["Year 2"]
}

test "the page fits a phone, a tablet and a laptop" {
  tab = open_tab("/")
  pass_first_year(tab)
  tab.click("On to year 2")
  for (width, height) in [(340, 700), (390, 800), (820, 1100), (1024, 700), (1366, 660)] {
    tab.resize(width, height)
    expect not tab.overflows_horizontally(css("html"))
    expect not tab.bounding_box(css("#board")).overlaps(tab.bounding_box(css(".tools")))
    expect tab.bounding_box(css("#board")).width >= 320.0
  }
}

fn is_on_phone_screen(tab: BrowserTab, selector: Str) -> Bool {
  box = tab.bounding_box(css(selector))
  box.height > 0.0
    and box.x >= 0.0
    and box.y >= 0.0
    and box.x + box.width <= 390.0
    and box.y + box.height <= 800.0
}

fn expect_all_in_view(tab: BrowserTab) {
  for selector in ["#board", ".year", ".score"] { expect is_on_phone_screen(tab, selector) }
  for row in 1..=3 { expect is_on_phone_screen(tab, ".gauge:nth-child({row})") }
}

test "a phone shows the cake, the measurements, the year and the score together" {
  set_time_limit(2m)
  tab = open_screen(390, 800, is_touch: each(false, true))
  expect_all_in_view(tab)
  tab.press("r")
  expect_all_in_view(tab)
  expect is_on_phone_screen(tab, ".rehearsal")
  aim_strip(tab, -50.0, 10)
  expect_all_in_view(tab)

  // A late year has a long score, a best score and a full album.
  tab.store(:local, "best", "1874")
  save_game(tab, champion.mended_in(13))
  tab.reload()
  expect_all_in_view(tab)
  get_verdict(tab)
  expect_all_in_view(tab)
  tab.click("On to year 14")
  tab.press("r")
  expect tab.count(css(".rehearsal")) == 1
  expect_all_in_view(tab)
}

test "a phone's first screen has Closer too, which is still on after a reload" {
  set_time_limit(2m)
  tab = open_screen(390, 800, is_touch: each(false, true))
  tab.click("Closer")
  for is_rehearsing in [false, true] {
    if is_rehearsing { tab.press("r") }
    tab.reload()
    expect tab.attribute("Closer", "aria-pressed") == "true"
    expect (tab.count(css(".rehearsal")) == 1) == is_rehearsing
    expect_all_in_view(tab)
    expect is_on_phone_screen(tab, ".closer")
  }

  save_game(tab, champion.mended_in(12))
  expect_all_in_view(tab)
  expect is_on_phone_screen(tab, ".closer")
}

test "on an upright tablet, the picture holds still while a finger closes the gap" {
  set_time_limit(3m)
  (width, height) = each((820, 1180), (768, 1024))
  seen_in = each(whole_view, close_view)
  tab = open_screen(width, height)
  eat_first_strip(tab)
  if seen_in.is_close { tab.click("Closer") }
  picture = tab.bounding_box(css("#board"))
  finger_down(tab, 50.0, 0.0, seen_in)
  finger_move(tab, 40.0, 0.0, seen_in)
  tab.finger_up()
  expect gauges(tab) == ["0.0 mm", "3.5 mm", "0.0 mm"]

  // A test's finger always slides in eight moves, so the mouse makes the other numbers of them.
  for moves in [1, 5, 10, 30] {
    tab.click("Undo")
    point_at(tab, 50.0, 0.0, seen_in)
    tab.pointer_down()
    for move in 1..=moves {
      point_at(tab, 50.0 - 10.0 * F64(move) / F64(moves), 0.0, seen_in)
      expect tab.bounding_box(css("#board")) == picture
    }

    tab.pointer_up()
    expect gauges(tab) == ["0.0 mm", "3.5 mm", "0.0 mm"]
  }
}

// Drags from (50, 0) through these places, and takes the drag back. The page's own size has to hold
// too, since a page that's scrolled to its end moves when it shrinks.
fn expect_still_through(tab: BrowserTab, places: [(F64, F64)]) {
  point_at(tab, 50.0, 0.0)
  before = tab.bounding_boxes(css(".game, #board"))
  tab.pointer_down()
  for (x, y) in places {
    point_at(tab, x, y)
    expect tab.bounding_boxes(css(".game, #board")) == before
  }

  tab.press("escape")
  tab.pointer_up()
}

// Between them, the places bring up short and long weights, advice and measurements. Each of the
// three layouts gets some of the sizes.
test "on a screen of any size, no drag moves the picture" {
  set_time_limit(3m)
  is_touch = each(true, false)
  var rng = random.new(Int(is_touch))
  tab = open_screen(1280, 800, is_touch)
  for is_mending in [false, true] {
    if is_mending { eat_first_strip(tab) }
    for (narrowest, widest) in [(320, 719), (720, 1099), (1100, 1920)] {
      for (shortest, tallest) in [(320, 640), (640, 1000), (1000, 1400)] {
        tab.resize(
          narrowest + rng.below(widest - narrowest),
          shortest + rng.below(tallest - shortest),
        )
        expect_still_through(tab, [(45.0, 0.0), (40.0, 0.0), (55.0, 12.0), (90.0, 35.0)])
      }
    }
  }
}

test "neither the wheel nor a key scrolls the picture away during a drag" {
  key = each(none, "down", "pagedown", "end", "space")
  tab = open_screen(1280, 400, is_touch: false)
  for is_dragging in [true, false] {
    point_at(tab, 50.0, 0.0)
    before = tab.bounding_box(css("#board"))
    if is_dragging { tab.pointer_down() }
    if key is some(name) { tab.press(name) } else { tab.scroll_by(css("#board"), 0.0, 40.0) }
    wait(500ms)

    // Outside a drag, the arrows move the knife.
    expect (tab.bounding_box(css("#board")) == before) == (is_dragging or key == "down")
    if is_dragging { tab.pointer_up() }
  }
}

test "random clicking and reloading breaks nothing" {
  set_time_limit(2m)
  tab = open_tab("/")
  tab.set_frame_rate(4)
  tab.run_random_steps(80)
}
