import test_tabs { css, open_tab }
import ./player { pass_first_year }

with test_tabs

test "the page fits a phone, a tablet and a laptop" {
  tab = open_tab("/")
  pass_first_year(tab)
  tab.click("On to year 2")
  for (width, height) in [(340, 700), (390, 800), (820, 1100), (1024, 700), (1366, 660)] {
    tab.resize(width, height)
    expect not tab.overflows_horizontally(css("html"))
    expect not tab.bounding_box(css("#board")).overlaps(tab.bounding_box(css(".tools")))
    expect tab.bounding_box(css("#board")).width >= 320.0
  }
}

test "random clicking and reloading breaks nothing" {
  set_time_limit(2m)
  tab = open_tab("/")
  tab.set_frame_rate(4)
  tab.run_random_steps(80)
}
