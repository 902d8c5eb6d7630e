import test_tabs { css, open_tab, wait }

test "the sky is painted" with test_tabs {
  tab = open_tab("/")
  wait(100ms)
  sky = tab.color_at(css("canvas"), 5.0, 5.0)
  expect sky.b > sky.g > sky.r
}
