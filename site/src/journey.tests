// A whole crossing on the page. It takes a couple of minutes, so it has a file to itself.
import test_tabs { css, wait }
import ./helpers { fly_with_keys, single_crossing, text_of }

with test_tabs

test "the Sound can be crossed with the arrow keys" {
  set_time_limit(10m)
  tab = single_crossing()
  tab.resize(360, 640)
  fly_with_keys(tab, 300)
  wait(2s)
  expect text_of(tab, "h1") == "Across!"

  [time, flaps, _] = tab.texts(css(".report dd")) else panic("the report has three figures")
  expect flaps == "1"
  tab.reload()
  expect text_of(tab, "#sound .best") == "Your best: 1 flap, in {time}"
    and tab.count(css(".best")) == 1
}
