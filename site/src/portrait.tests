import test_tabs { css, open_tab }
import ./player { get_verdict, pass_first_year }

with test_tabs

test "her face and her words follow the verdict" {
  tab = open_tab("/")
  expect tab.name_of(css("figure svg")) == "Mrs. Pruitt looks polite"
  pass_first_year(tab)
  expect tab.name_of(css("figure svg")) == "Mrs. Pruitt looks pleased"
  expect tab.texts(css("q")) == ["Not a crumb out of place. Such self-control!"]

  tab.click("On to year 2")
  expect tab.has_text(css("q"), "Do you like my new spectacles?")
  tab.click(css(".tools .primary"))
  get_verdict(tab)
  expect tab.name_of(css("figure svg")) == "Mrs. Pruitt looks aghast"
  expect tab.has_text(css(".outcome"), "icing")
    and tab.has_text(css("q"), "That icing doesn't meet!")
}
