import test_tabs { css, open_tab, wait }

test "the sea is blue, and the sand isn't" with test_tabs {
  tab = open_tab("/")
  wait(100ms)
  sea = tab.color_at(css("canvas"), 450.0, 100.0)
  sand = tab.color_at(css("canvas"), 450.0, 600.0)
  expect sea.b > sea.r and sand.r > sand.b
}
