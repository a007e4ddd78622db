// A single crossing, from its first roost to its best and the next try.
import test_tabs { css, wait }
import ./helpers { fly_with_keys, give_up, open, single_crossing, text_of, wait_for_report }
import ./rules/flight { Flight }
import ./rules/vector { turn_between }

with test_tabs

test "the Sound can be crossed with the arrow keys" {
  set_time_limit(10m)
  tab = single_crossing()
  tab.resize(360, 640)
  fly_with_keys(tab, 300)
  wait(2s)
  expect text_of(tab, "h1") == "Across!"

  [time, flaps, _] = tab.texts(css(".report dd")) else panic("the report has three figures")
  expect flaps == "1"
  tab.reload()
  expect text_of(tab, "#sound .best") == "Your best: 1 flap, in {time}"
    and tab.count(css(".best")) == 1
}

// A twin of the page's flight is flown beside it, to tell when the hawk faces the lighthouse.
test "README.md's first flight goes as it says" {
  set_time_limit(10m)
  var twin = Flight(:sound, 14)
  tab = open("/?crossing=sound&day=14")
  tab.resize(360, 500)
  tab.click("Begin")
  expect text_of(tab, "#height, #needed") == "210 m | 564 m"
  tab.press("space")
  twin.flap()
  hold(edit twin, 0.0, 1s)
  expect text_of(tab, ".coach")
    == "Glide to hawks with gold trails. Those with pale ones are sinking."
  hold(edit twin, 0.0, 20500ms)
  expect text_of(tab, ".coach") == "The air is lifting you. Hold a turn!"

  for key in ["right", "down"] { tab.key_down(key) }
  hold(edit twin, 1.0, 33s)
  expect text_of(tab, ".coach") == "You have the height. Make for the lighthouse across the water."
  while turn_between(twin.player().pose.heading, 0.0).abs() > 0.3 { hold(edit twin, 1.0, 250ms) }
  for key in ["right", "down"] { tab.key_up(key) }

  wait_for_report(tab, 70s)
  expect text_of(tab, "h1") == "Across!" and tab.count(css(".report .climb")) == 1
}

// Lets this much time pass for the page, and for a twin that holds this bank.
fn hold(edit twin: Flight, bank: F64, time: Duration) {
  twin.advance(F64(time.ms()) / 1000.0, bank)
  wait(time)
}

test "another try starts from the roost, with nothing left over from the last" {
  set_time_limit(120s)
  tab = single_crossing()
  tab.press("space")
  wait(1s)
  tab.press("space")
  give_up(tab)
  expect text_of(tab, "h1") == "Flight given up"
  tab.click("Same sky again")
  wait(1s)
  expect text_of(tab, "#climb") == "At roost" and text_of(tab, "#flaps") == "Flap · 12 left"
}

test "a new day is another day, and a flight that's given up sets no best" {
  set_time_limit(120s)
  tab = single_crossing(:narrows)
  give_up(tab)
  expect text_of(tab, ".eyebrow") == "The Narrows · day 1"
  tab.click("New day")
  give_up(tab)
  expect text_of(tab, ".eyebrow") != "The Narrows · day 1"
  tab.click("Crossings")
  expect tab.is_visible("Begin") and tab.count(css(".best")) == 0
}
