import test_tabs { css, open_tab }

with test_tabs

test "the race fills the window" {
  tab = open_tab("/")
  tab.resize(900, 600)
  expect tab.bounding_box(css("#race")).width == 900.0
}
