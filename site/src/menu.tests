import test_tabs { css, open_tab, role, wait }
import ./player { color_at, ledger }

with test_tabs

test "the help states the limits, and keys don't reach the cake behind it" {
  tab = open_tab("/")
  tab.click("How to play")
  expect tab.has_text(role(:dialog), "at least 40 g, and you have room for 200 g a year")
  expect tab.has_text(role(:dialog), "6.0 mm at first, and 0.5 mm less each year, down to 2.0 mm")
  expect tab.has_text(role(:dialog), "You have 3 rehearsals a year")
  expect tab.has_text(role(:dialog), "Closer shows the middle of the cake at twice the size")
  tab.press("]")
  tab.click("Got it")
  expect tab.count(css("dialog")) == 0 and tab.is_visible("10 mm")
}

test "a game that's under way is given up only after a yes" {
  tab = open_tab("/")
  tab.click("Eat 127 g")
  tab.click("New cake")
  tab.click("Cancel")
  expect ledger(tab)[1] == "127 g"
  tab.click("New cake")
  tab.click("Give it up")
  expect ledger(tab) == ["0 g", "0 g", "2,000 g", "2,000 g"]
}

test "an untouched cake is swapped at once for one that looks different" {
  tab = open_tab("/")
  places = [(67.0, 1.0), (-30.0, 20.0), (38.0, -60.0)]
  before = places.map(((x, y)) => color_at(tab, x, y))
  tab.click("New cake")
  expect places.map(((x, y)) => color_at(tab, x, y)) != before
}

test "giving up during the inspection sends her home" {
  tab = open_tab("/")
  tab.set_frame_rate(4)
  tab.click("Eat 127 g")
  tab.click("Hand it back anyway")
  tab.click("New cake")
  tab.click("Give it up")
  expect tab.is_enabled("Eat 127 g")
  wait(5s)
  expect tab.is_enabled("Eat 127 g") and ledger(tab)[1] == "0 g"
}

test "the sound stays off once it's turned off" {
  tab = open_tab("/")
  expect tab.attribute("Sound", "aria-pressed") == "true"
  tab.click("Sound")
  tab.reload()
  expect tab.attribute("Sound", "aria-pressed") == "false"
}
