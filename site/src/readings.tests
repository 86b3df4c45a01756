import random
import test_tabs { BrowserTab, css, open_tab }
import ./player { close_first_gap, eat_first_strip, gauges, get_verdict, save_game }
import ./rules/game { Game, family_recipe }
import ./rules/helpers { upright_strip }
import ./rules/plane { Point, origin, point, polar, slide, turn_about }
import ./screen { Spot, close_view_on, spot }

with test_tabs

expect [0, 5, 60, 299, 300].map(it => in_millimeters(it))
  == ["0.0 mm", "0.5 mm", "6.0 mm", "29.9 mm", "30+ mm"]

test "the gauges follow the cake as a gap is opened and closed" {
  tab = open_tab("/")
  expect gauges(tab) == ["0.0 mm", "0.0 mm", "0.0 mm"]

  // The middle cherry, of radius 9, is left as two slivers that are 4 mm thick.
  eat_first_strip(tab)
  expect gauges(tab)[0] == "10.0 mm" and gauges(tab)[2] == "4.0 mm"
  expect tab.texts(css(".risk-now > :first-child")) == ["Notches", "Icing"]
  expect tab.attribute(css(".gauge:first-child .bar div"), "style") == "width: 83%;"

  close_first_gap(tab)
  expect gauges(tab) == ["0.0 mm", "3.5 mm", "0.0 mm"]
  expect tab.count(css(".risk-safe")) == 3 and tab.has_text(css(".advice"), "That will pass.")
}

test "a flaw that passes this year, but won't next year, gets a warning" {
  tab = open_tab("/")
  tab.type("Width", "6")
  tab.click("Eat 76 g")
  expect gauges(tab)[0] == "6.0 mm"
  expect tab.has_text(css(".gauge:first-child"), "Won't pass next year")
}

test "a seam that only just passed is pointed out when the next year begins" {
  tab = open_tab("/")
  eat_first_strip(tab)

  // This leaves a gap of 5 mm and a jog of 2.5 mm in the icing, whose ends are then 5.6 mm apart.
  for key in ["left", "left", "left", "left", "left", "up"] { tab.press(key) }
  expect tab.count(css(".risk-next_year")) == 1
  get_verdict(tab)
  tab.click("On to year 2")
  expect tab.count(css(".risk-now")) == 1
  expect tab.is_visible("She'll see the old flaw that's ringed in red. Cut so that you eat it.")
}

// The gap is 6 mm wide, which is amber, and the push makes some of its flaws red. On the screen, an
// arrow's middle is 9 from the edge.
test "wherever a ring is, the close view has the ring or an arrow of its color toward it" {
  set_time_limit(3m)
  var rng = random.new(0), colors = Set<Bool>()
  tab = open_tab("/")
  tab.click("Closer")
  for _ in 0..8 {
    angle = 7.0 * rng.float()
    var opened = Game(family_recipe)
    opened.eat(upright_strip(70.0 * rng.float(), 6).moved(turn_about(origin, angle)))
    opened.push(0, slide(polar(angle).perpendicular() * 2.0 * rng.float()), :key)
    save_game(tab, opened)
    tab.reload()

    var arrows = List<Point>()
    for ring in spaced_out(opened.flaws().filter(it => it.tenths > 55)) {
      Spot { x, y } = close_view_on(opened.cake.center()).spot_of(ring.at)
      way = point(x, y)
      far = way.max_abs_component()
      at = way * (if far > 141.0 { 131.0 / far } else { 1.0 - 7.5 / way.length() })
      if far > 141.0 {
        // An arrow makes way for a worse flaw's.
        if arrows.any(it => distance(it, at) < 15.0) { continue }
        arrows.push(at)
        colors.add(ring.tenths > 60)
      }

      expect spot(at.x, at.y).sight(tab) == if ring.tenths > 60 { :red_mark } else { :amber_mark }
    }
  }

  expect colors.size == 2
}
