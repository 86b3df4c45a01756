import test_tabs { css, open_tab }
import ./player { eat_first_strip, gauges, sight_at }

with test_tabs

// The even gap is marked at its middle, on the face at x = 5, by a ring of radius 7.5.
test "turning the hints off hides the sizes and the rings, even after a reload" {
  tab = open_tab("/")
  eat_first_strip(tab)
  expect sight_at(tab, 5.0, 7.5) == :red_mark
  tab.click("Hints")
  tab.reload()
  expect sight_at(tab, 5.0, 7.5) != :red_mark
  expect gauges(tab) == ["?", "?", "?"] and tab.count(css(".risk-now")) == 0
  expect tab.is_enabled("Hand it back") and not tab.has_text(css(".advice"), "That will pass.")
}
