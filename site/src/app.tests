// The page as a whole.
import test_tabs { css, open_tab, wait }
import ./helpers { continued, single_crossing }
import ./rules/migration { across_the_sound }

with test_tabs

test "the first screen has sky, sea and land" {
  set_time_limit(120s)
  tab = open_tab("/")
  wait(100ms)
  sky = tab.color_at(css("#sky"), 900.0, 5.0)
  sea = tab.color_at(css("#sky"), 1100.0, 290.0)
  land = tab.color_at(css("#sky"), 900.0, 700.0)
  expect sky.b > sky.g and sea.b > sea.g and land.g > land.b
}

test "random clicks and keys break nothing" {
  set_time_limit(5m)
  single_crossing().run_random_steps(30)
}

test "random clicks, keys and reloads break nothing in a migration" {
  set_time_limit(5m)
  tab = continued(across_the_sound())
  tab.run_random_steps(30)
}
