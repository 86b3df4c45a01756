import test_tabs { css, open_tab, wait }
import ./player { drag, get_verdict, ledger, pass_first_year, save_game }
import ./rules/champion
import ./rules/plane { point }
import ./rules/polygon

with test_tabs

test "each year that passes adds its picture and its helping" {
  tab = open_tab("/")
  expect tab.count(css(".album li")) == 0 and tab.texts(css(".year")) == ["Year 1"]
  pass_first_year(tab)
  tab.click("On to year 2")
  expect tab.texts(css(".year")) == ["Year 2"]

  // The cake is 190 mm across by now, so a level strip of 4 mm is 24.2 g from each half. One of
  // them rounds up, with its share of what earlier rounding left over.
  tab.type("Width", "4")
  drag(tab, (-80.0, 0.0), (80.0, 0.0))
  tab.click("Eat 49 g")
  drag(tab, (0.0, -50.0), (0.0, -40.0))
  get_verdict(tab)
  expect tab.texts(css(".album span, .album strong")) == ["Year 1", "127 g", "Year 2", "49 g"]
  expect ledger(tab) == ["176 g", "0 g", "1,824 g", "2,000 g"]

  tab.reload()
  wait(50ms)
  picture = css(".album li:last-child canvas")
  middle = tab.bounding_box(picture).width / 2.0
  expect tab.color_at(picture, middle, middle).a == 255
  expect tab.color_at(picture, 3.0, 3.0).a == 0
}

test "each picture is of its own year, so a late one is smaller" {
  tab = open_tab("/")
  save_game(tab, champion.mended_in(14))
  wait(50ms)
  (first, last) = (css(".album li:first-child canvas"), css(".album li:last-child canvas"))
  size = tab.bounding_box(first).width
  expect tab.color_at(first, size / 5.0, size / 2.0).a == 255
  expect tab.color_at(last, size / 5.0, size / 2.0).a == 0

  // A seam runs through the middle, where the smoothed edges of two pieces aren't quite opaque.
  expect tab.color_at(last, size / 2.0, size / 2.0).a > 240
}

// A picture reaches 114 mm each way from a point 4 mm below the cake's middle. This looks along the
// row through that middle, except near the rim, where the cake's side and its shadow are drawn.
test "each picture is as wide as the cake that passed that year" {
  tab = open_tab("/")
  save_game(tab, champion.mended_in(14))
  get_verdict(tab)
  for year in [1, 2, 7, 14] {
    cake = champion.mended_in(year).cake.matured()
    rim = cake.chunks[0].hull()
    picture = css(".album li:nth-child({year}) canvas")
    scale = tab.bounding_box(picture).width / 228.0
    for x in -110..=110 by 4 {
      at = cake.center() + point(F64(x), 0.0)
      if polygon.edges(rim).any(edge => edge.distance_to(at) < 5.0) { continue }
      is_solid = tab.color_at(picture, (F64(x) + 114.0) * scale, 110.0 * scale).a > 200
      expect is_solid == polygon.contains(rim, at)
    }
  }
}
