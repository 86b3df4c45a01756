import test_tabs { css, open_tab }

with test_tabs

test "the page opens on a cake" {
  tab = open_tab("/")
  expect tab.count(css("canvas")) == 1
}
