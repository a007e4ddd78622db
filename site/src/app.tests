import test_tabs { css, open_tab, wait }

with test_tabs

test "the first screen has sky, sea and land" {
  tab = open_tab("/")
  wait(100ms)
  sky = tab.color_at(css("#sky"), 900.0, 5.0)
  sea = tab.color_at(css("#sky"), 1100.0, 290.0)
  land = tab.color_at(css("#sky"), 900.0, 700.0)
  expect sky.b > sky.g and sea.b > sea.g and land.g > land.b
}
