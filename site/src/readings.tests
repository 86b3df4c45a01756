import test_tabs { BrowserTab, css, open_tab }
import ./player { eat_first_strip, color_at, drag, gauges, get_verdict }

with test_tabs

expect [0, 5, 60, 299, 300].map(it => in_millimeters(it))
  == ["0.0 mm", "0.5 mm", "6.0 mm", "29.9 mm", "30+ mm"]

// The even gap is marked at its middle, on the face at x = 5, by a ring of radius 7.5.
fn has_ring(tab: BrowserTab) -> Bool {
  color = color_at(tab, 5.0, 7.5)
  color.r == 0xe0 and color.g == 0x1b
}

test "the gauges follow the cake as a gap is opened and closed" {
  tab = open_tab("/")
  expect gauges(tab) == ["0.0 mm", "0.0 mm", "0.0 mm"]

  // The middle cherry, of radius 9, is left as two slivers that are 4 mm thick.
  eat_first_strip(tab)
  expect gauges(tab)[0] == "10.0 mm" and gauges(tab)[2] == "4.0 mm"
  expect tab.texts(css(".risk-now > :first-child")) == ["Notches", "Icing"]
  expect tab.attribute(css(".gauge:first-child .bar div"), "style") == "width: 83%;"

  drag(tab, (50.0, 0.0), (35.0, 0.0))
  expect gauges(tab) == ["0.0 mm", "3.5 mm", "0.0 mm"]
  expect tab.count(css(".risk-safe")) == 3 and tab.has_text(css(".hint"), "That will pass.")
}

test "a flaw that passes this year, but won't next year, gets a warning" {
  tab = open_tab("/")
  tab.type("Width", "6")
  tab.click("Eat 76 g")
  expect gauges(tab)[0] == "6.0 mm"
  expect tab.has_text(css(".gauge:first-child"), "Won't pass next year")
}

test "turning the hints off hides the sizes and the rings, even after a reload" {
  tab = open_tab("/")
  eat_first_strip(tab)
  expect has_ring(tab)
  tab.click("Hints")
  tab.reload()
  expect not has_ring(tab)
  expect gauges(tab) == ["?", "?", "?"] and tab.count(css(".risk-now")) == 0
  expect tab.is_enabled("Hand it back") and not tab.has_text(css(".hint"), "That will pass.")
}

test "a seam that only just passed is pointed out when the next year begins" {
  tab = open_tab("/")
  eat_first_strip(tab)

  // This leaves a gap of 5 mm and a jog of 2.5 mm in the icing, whose ends are then 5.6 mm apart.
  for key in ["left", "left", "left", "left", "left", "up"] { tab.press(key) }
  expect tab.count(css(".risk-next_year")) == 1
  get_verdict(tab)
  tab.click("On to year 2")
  expect tab.count(css(".risk-now")) == 1
  expect tab.is_visible("She'll see the old flaw that's ringed in red. Cut so that you eat it.")
}
