import test_tabs { css, open_tab }

test "the page draws an undyed cloth with wax on it" with test_tabs {
  tab = open_tab("/")
  waxed = tab.color_at(css("#cloth"), 60.0, 60.0)
  bare = tab.color_at(css("#cloth"), 180.0, 60.0)
  expect bare.b > 190 and waxed.b < bare.b - 20
}
