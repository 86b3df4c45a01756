// What a player does and sees. Places are in millimeters from the middle of the plate, with y
// pointing down, whichever view they're seen in.
import json
import test_tabs { BrowserTab, TestColor, css, open_blank_tab, wait }
import ./rules/game { Game }
import ./rules/plane { point }
import ./screen { Sight, Spot, View, point_at_spot, whole_view }

pub fn open_screen(width: Int, height: Int, is_touch: Bool = true) -> BrowserTab {
  tab = open_blank_tab()
  if is_touch { tab.add_touch_screen() }
  tab.resize(width, height)
  tab.visit("/")
  tab
}

pub fn saved_game(tab: BrowserTab) -> Game {
  json.decode<Game>(tab.stored(:local, "game") else panic("nothing was saved"))
}

// Saves a game as another tab would. A tab that's frozen doesn't hear of it.
pub fn save_game(tab: BrowserTab, game: Game, is_heard: Bool = true) {
  tab.store(:local, "game", json.encode(game), is_heard: is_heard)
}

// Fails if the picture is in the other view, where the test would be at some other place.
fn locate(tab: BrowserTab, x: F64, y: F64, seen_in: View) -> Spot {
  expect (tab.count(css("#board.close")) == 1) == seen_in.is_close
  seen_in.spot_of(point(x, y))
}

pub fn point_at(tab: BrowserTab, x: F64, y: F64, seen_in: View = whole_view) {
  point_at_spot(tab, locate(tab, x, y, seen_in))
}

pub fn finger_down(tab: BrowserTab, x: F64, y: F64, seen_in: View = whole_view, finger: Int = 1) {
  (right, down) = locate(tab, x, y, seen_in).pixels(tab)
  tab.finger_down(css("#board"), right, down, finger: finger)
}

pub fn finger_move(tab: BrowserTab, x: F64, y: F64, seen_in: View = whole_view, finger: Int = 1) {
  (right, down) = locate(tab, x, y, seen_in).pixels(tab)
  tab.finger_move(css("#board"), right, down, finger: finger)
}

// Drags, and keeps holding.
pub fn start_drag(tab: BrowserTab, from: (F64, F64), to: (F64, F64), seen_in: View = whole_view) {
  point_at(tab, from.0, from.1, seen_in)
  tab.pointer_down()
  point_at(tab, to.0, to.1, seen_in)
}

pub fn drag(tab: BrowserTab, from: (F64, F64), to: (F64, F64), seen_in: View = whole_view) {
  start_drag(tab, from, to, seen_in)
  tab.pointer_up()
}

pub fn color_at(tab: BrowserTab, x: F64, y: F64) -> TestColor {
  locate(tab, x, y, whole_view).color(tab)
}

pub fn sight_at(tab: BrowserTab, x: F64, y: F64, seen_in: View = whole_view) -> Sight {
  locate(tab, x, y, seen_in).sight(tab)
}

// Eats the strip that the knife starts on, which leaves a gap from x = -5 to x = 5.
pub fn eat_first_strip(tab: BrowserTab) {
  tab.set_reduced_motion(true)
  tab.click("Eat 127 g")
}

// The score, this year's helping, what's on the plate, and the weight as baked.
pub fn ledger(tab: BrowserTab) -> List<Text> { tab.texts(css(".score strong, .ledger dd")) }

// The worst notch, break in the icing and half cherry.
pub fn gauges(tab: BrowserTab) -> List<Text> { tab.texts(css(".gauge .size")) }

// Hands the cake back, and waits for the verdict.
pub fn get_verdict(tab: BrowserTab) {
  tab.set_reduced_motion(true)
  tab.click(css(".hand-back"))
  wait(2s)
}

// Eats the 127 g strip that the knife starts on, and gets away with it.
pub fn pass_first_year(tab: BrowserTab) {
  eat_first_strip(tab)
  close_first_gap(tab)
  get_verdict(tab)
}

// Lifts out the strip that the knife starts on, in pretense.
pub fn rehearse_first_strip(tab: BrowserTab) {
  tab.set_reduced_motion(true)
  tab.click("Rehearse")
}

// Slides the right-hand side of the starting strip's gap left, until it touches.
pub fn close_first_gap(tab: BrowserTab, seen_in: View = whole_view) {
  drag(tab, (50.0, 0.0), (35.0, 0.0), seen_in)
}

// Takes up the knife, and draws an upright strip with its middle at x.
pub fn aim_strip(tab: BrowserTab, x: F64, width: Int, seen_in: View = whole_view) {
  tab.click("Strip")
  tab.type("Width", "{width}")
  drag(tab, (x, -60.0), (x, 60.0), seen_in)
}

// The same, for a level strip.
pub fn aim_level_strip(tab: BrowserTab, y: F64, width: Int) {
  tab.click("Strip")
  tab.type("Width", "{width}")
  drag(tab, (-60.0, y), (60.0, y))
}

pub fn press_times(tab: BrowserTab, key: Str, times: Int) {
  for _ in 0..times { tab.press(key) }
}

// What's lifted out, if a rehearsal is under way, and then how many are left.
pub fn rehearsals(tab: BrowserTab) -> List<Text> { tab.texts(css(".lifted, .rehearsals-left")) }
