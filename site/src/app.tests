import json
import test_tabs { BrowserTab, css, open_blank_tab, open_tab }
import ./player { aim_strip, get_verdict, pass_first_year }
import ./rules/champion

with test_tabs

test "the page fits a phone, a tablet and a laptop" {
  tab = open_tab("/")
  pass_first_year(tab)
  tab.click("On to year 2")
  for (width, height) in [(340, 700), (390, 800), (820, 1100), (1024, 700), (1366, 660)] {
    tab.resize(width, height)
    expect not tab.overflows_horizontally(css("html"))
    expect not tab.bounding_box(css("#board")).overlaps(tab.bounding_box(css(".tools")))
    expect tab.bounding_box(css("#board")).width >= 320.0
  }
}

fn is_on_phone_screen(tab: BrowserTab, selector: Str) -> Bool {
  box = tab.bounding_box(css(selector))
  box.height > 0.0
    and box.x >= 0.0
    and box.y >= 0.0
    and box.x + box.width <= 390.0
    and box.y + box.height <= 800.0
}

fn expect_all_in_view(tab: BrowserTab) {
  for selector in ["#board", ".year", ".score"] { expect is_on_phone_screen(tab, selector) }
  for row in 1..=3 { expect is_on_phone_screen(tab, ".gauge:nth-child({row})") }
}

test "a phone shows the cake, the measurements, the year and the score together" {
  set_time_limit(2m)
  tab = open_blank_tab()
  if each(false, true) { tab.add_touch_screen() }
  tab.resize(390, 800)
  tab.visit("/")
  expect_all_in_view(tab)
  tab.press("r")
  expect_all_in_view(tab)
  expect is_on_phone_screen(tab, ".rehearsal")
  aim_strip(tab, -50.0, 10)
  expect_all_in_view(tab)

  // A late year has a long score, a best score and a full album.
  tab.store(:local, "best", "1874")
  tab.store(:local, "game", json.encode(champion.mended_in(13)))
  tab.reload()
  expect_all_in_view(tab)
  get_verdict(tab)
  expect_all_in_view(tab)
  tab.click("On to year 14")
  tab.press("r")
  expect tab.count(css(".rehearsal")) == 1
  expect_all_in_view(tab)
}

test "a phone's first screen has Closer too, which is still on after a reload" {
  set_time_limit(2m)
  tab = open_blank_tab()
  if each(false, true) { tab.add_touch_screen() }
  tab.resize(390, 800)
  tab.visit("/")
  tab.click("Closer")
  for is_rehearsing in [false, true] {
    if is_rehearsing { tab.press("r") }
    tab.reload()
    expect tab.attribute("Closer", "aria-pressed") == "true"
    expect (tab.count(css(".rehearsal")) == 1) == is_rehearsing
    expect_all_in_view(tab)
    expect is_on_phone_screen(tab, ".closer")
  }

  tab.store(:local, "game", json.encode(champion.mended_in(12)))
  expect_all_in_view(tab)
  expect is_on_phone_screen(tab, ".closer")
}

test "random clicking and reloading breaks nothing" {
  set_time_limit(2m)
  tab = open_tab("/")
  tab.set_frame_rate(4)
  tab.run_random_steps(80)
}
