// A single crossing, from its first roost to its best and the next try.
import test_tabs { css, wait }
import ./helpers { fly_with_keys, give_up, single_crossing, text_of }

with test_tabs

test "the Sound can be crossed with the arrow keys" {
  set_time_limit(10m)
  tab = single_crossing()
  tab.resize(360, 640)
  fly_with_keys(tab, 300)
  wait(2s)
  expect text_of(tab, "h1") == "Across!"

  [time, flaps, _] = tab.texts(css(".report dd")) else panic("the report has three figures")
  expect flaps == "1"
  tab.reload()
  expect text_of(tab, "#sound .best") == "Your best: 1 flap, in {time}"
    and tab.count(css(".best")) == 1
}

test "another try starts from the roost, with nothing left over from the last" {
  set_time_limit(120s)
  tab = single_crossing()
  tab.press("space")
  wait(1s)
  tab.press("space")
  give_up(tab)
  expect text_of(tab, "h1") == "Flight given up"
  tab.click("Same sky again")
  wait(1s)
  expect text_of(tab, "#climb") == "At roost" and text_of(tab, "#flaps") == "Flap · 12 left"
}

test "a new day is another day, and a flight that's given up sets no best" {
  set_time_limit(120s)
  tab = single_crossing(:narrows)
  give_up(tab)
  expect text_of(tab, ".eyebrow") == "The Narrows · day 1"
  tab.click("New day")
  give_up(tab)
  expect text_of(tab, ".eyebrow") != "The Narrows · day 1"
  tab.click("Crossings")
  expect tab.is_visible("Begin") and tab.count(css(".best")) == 0
}
