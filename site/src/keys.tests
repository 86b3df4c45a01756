import test_tabs { BrowserTab, css, open_tab }
import ./player { eat_first_strip, gauges, get_verdict, press_times, sight_at, start_drag }

with test_tabs

test "a wedge can be cut, closed and handed back with the keyboard" {
  tab = open_tab("/")
  tab.press("w")
  press_times(tab, "[", 4)
  tab.press_in("Eat 84 g", "enter")

  // The wedge is 3.4 degrees wide, so sliding alone leaves it open at the far end.
  press_times(tab, "left", 8)
  expect tab.is_visible("Hand it back anyway")
  press_times(tab, "e", 3)
  press_times(tab, "left", 8)
  expect tab.count(css(".risk-safe")) == 3
  get_verdict(tab)
  expect tab.is_visible("She took it back as whole") and tab.is_focused("On to year 2")
}

test "an arrow moves the chosen chunk by a millimeter, and Undo takes back one press" {
  tab = open_tab("/")
  eat_first_strip(tab)
  press_times(tab, "left", 3)
  expect gauges(tab)[0] == "7.0 mm"
  tab.press("n")
  press_times(tab, "left", 2)
  expect gauges(tab)[0] == "9.0 mm"
  tab.press("ctrl+z")
  expect gauges(tab)[0] == "8.0 mm"
}

// At 30 mm from the middle, the cake is 191 mm across.
test "the arrows move the knife, unless the slider has the focus" {
  tab = open_tab("/")
  press_times(tab, "right", 30)
  expect tab.is_visible("Eat 121 g")
  tab.press_in("Width", "right")
  expect tab.is_visible("11 mm")
}

test "Escape drops a drag, and other keys wait until it's over" {
  tab = open_tab("/")
  eat_first_strip(tab)
  start_drag(tab, (50.0, 0.0), (40.0, 0.0))
  tab.press("n")
  expect gauges(tab)[0] == "0.0 mm"
  tab.press("escape")
  tab.pointer_up()
  expect gauges(tab)[0] == "10.0 mm" and sight_at(tab, 0.0, 25.0) == :pale
}

// The strip turns 45 degrees about its middle, at (30, 5), and then passes 24.7 mm from the cake's.
// Turned the other way, it would pass at 17.7 mm and weigh 125 g.
test "E turns the knife clockwise" {
  tab = open_tab("/")
  press_times(tab, "right", 30)
  press_times(tab, "e", 45)
  expect tab.is_enabled("Eat 123 g")
}

// The tip starts 110 mm above the middle. From there, 11.4 degrees of the 360 is 63 g.
test "the arrows can take a wedge's tip to the middle of the cake" {
  set_time_limit(2m)
  tab = open_tab("/")
  tab.press("w")
  press_times(tab, "]", 10)
  press_times(tab, "down", 110)
  expect tab.texts(css(".tools .primary")) == ["Eat 63 g"]
}

test "Undo takes back the last press that moved the chunk, and not those against the other half" {
  tab = open_tab("/")
  eat_first_strip(tab)
  press_times(tab, "left", 15)
  tab.click("Undo")
  expect gauges(tab)[0] == "1.0 mm"
}
