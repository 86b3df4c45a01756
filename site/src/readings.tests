import test_tabs { BrowserTab, css, open_tab }
import ./player { eat_first_strip, color_at, drag, gauges }

with test_tabs

expect [0, 5, 60, 299, 300].map(it => in_millimeters(it))
  == ["0.0 mm", "0.5 mm", "6.0 mm", "29.9 mm", "30+ mm"]

// The even gap is marked at its middle, on the face at x = 5, by a ring of radius 7.5.
fn has_ring(tab: BrowserTab) -> Bool {
  color = color_at(tab, 5.0, 7.5)
  color.r == 0xe0 and color.g == 0x1b
}

test "the gauges follow the cake as a gap is opened and closed" {
  tab = open_tab("/")
  expect gauges(tab) == ["0.0 mm", "0.0 mm", "0.0 mm"]

  // The middle cherry, of radius 9, is left as two slivers that are 4 mm thick.
  eat_first_strip(tab)
  expect gauges(tab)[0] == "10.0 mm" and gauges(tab)[2] == "4.0 mm"
  expect tab.texts(css(".risk-now > :first-child")) == ["Notches", "Icing"]
  expect tab.attribute(css(".gauge:first-child .bar div"), "style") == "width: 83%;"

  drag(tab, (50.0, 0.0), (35.0, 0.0))
  expect gauges(tab) == ["0.0 mm", "3.5 mm", "0.0 mm"]
  expect tab.count(css(".risk-safe")) == 3
}

test "a flaw that passes this year, but won't next year, gets a warning" {
  tab = open_tab("/")
  tab.type("Width", "6")
  tab.click("Eat 76 g")
  expect gauges(tab)[0] == "6.0 mm"
  expect tab.has_text(css(".gauge:first-child"), "Won't pass next year")
}

test "turning the hints off hides the sizes and the rings" {
  tab = open_tab("/")
  eat_first_strip(tab)
  expect has_ring(tab)
  tab.click("Hints")
  expect not has_ring(tab)
  expect gauges(tab) == ["?", "?", "?"] and tab.count(css(".risk-now")) == 0
}
