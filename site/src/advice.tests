// The advice that the page gives over land, at sea and at dusk. rules/coach.tests has the rest.
import test_tabs { BrowserTab, becomes_true, css, wait }
import ./helpers {
  advice_to_the_end, flying_on, next_morning, single_crossing, text_of, wait_for_report,
}
import ./rules/migration { across_the_sound, after, roosted_on_the_island }

with test_tabs

test "the advice moves on once the hawk is in the air" {
  set_time_limit(120s)
  tab = single_crossing()
  expect tab.has_text(css(".coach"), "flap to take off")
  tab.press("space")
  wait(500ms)
  expect tab.has_text(css(".coach"), "Glide to hawks with gold trails")
}

test "a low hawk hears that a roost ends the day, and on the fifth day hears of none" {
  set_time_limit(120s)
  (day, advice) = each(
    (4, "You’re low! Flap, find lift, or fly into a crag to roost, which ends the day."),
    (5, "You’re low! Flap, or find lift."),
  )
  tab = flying_on(across_the_sound(day: day, height: 40.0))
  tab.press("down")
  wait(500ms)
  expect text_of(tab, ".coach") == advice
}

test "with no flaps left, the page says to turn back, and then that it's too late" {
  set_time_limit(5m)
  tab = single_crossing()
  tab.resize(360, 500)
  for _ in 0..12 { tab.press("space") }
  expect becomes_true(60s, () => text_of(tab, "#height") == "149 m")
  expect text_of(tab, ".coach") == "You’re too low for this glide. Turn back."
  expect becomes_true(30s, () => text_of(tab, "#height") == "44 m")
  expect text_of(tab, ".coach") == "You’re too low. Land is out of reach."
}

test "a hawk that turns back, and spends the flaps that it's told to, gets to land" {
  set_time_limit(5m)
  tab = next_morning(after([:roosted]))
  tab.press("space")
  expect becomes_true(30s, () => text_of(tab, "#height") == "54 m")

  // It's about 400 m out, which takes 43 m, and 20 m more for the turn.
  expect text_of(tab, ".coach")
    == "You’re too low for this glide. Turn back. 1 more flap will get you to land."
  tab.key_down("right")
  tab.key_down("down")
  wait(2250ms)
  tab.key_up("right")
  wait(500ms)

  // Its heading doesn't lead to the very nearest shore, so that takes one more.
  expect text_of(tab, ".coach") == "2 more flaps will get you back to land. Hold this heading."
  for _ in 0..2 { tab.press("space") }
  wait(250ms)
  expect text_of(tab, ".coach") == "You have the height to get back to land. Hold this heading."
  wait_for_report(tab, 30s)
  expect text_of(tab, "h1") == "Down in the fields"
}

test "a hawk that leaves the island too low is told to turn back from the shore on" {
  set_time_limit(5m)
  tab = next_morning(roosted_on_the_island())
  for _ in 0..3 { tab.press("space") }
  expect becomes_true(30s, () => tab.has_text(css(".coach"), "Turn back"))

  // That's the shore. The report's figure is from the recording's next frame, a meter or so lower.
  expect text_of(tab, "#height") == "74 m"
  expect advice_to_the_end(tab).all(words => words.contains("Turn back"))
  expect tab.texts(css(".report li span")).last() == "Left land at 73 m, needing 350 m"
}

// A hawk that has flown on over the Narrows at 800 m, with this much light.
fn gliding_on(light: Duration, day: Int = 1) -> BrowserTab {
  tab = flying_on(across_the_sound(day: day, time: 1h - light, height: 800.0))
  expect text_of(tab, ".coach") == "The sky waits for you. Steer or flap to fly on."
  tab.press("down")
  tab
}

const nightfall = "Night will fall before you reach the land ahead."

test "with 5:00 of light for a glide of 8:06, a hawk hears only that night will fall" {
  set_time_limit(10m)
  (day, advice): (Int, List<Text>) =
    each((1, ["{nightfall} Roost on a crag, which ends the day.", nightfall]), (5, [nightfall]))
  tab = gliding_on(5m, day: day)
  expect advice_to_the_end(tab) == advice
  expect text_of(tab, "h1") == if day == 5 { "Winter came" } else { "Night fell" }
}

test "with 10:00 of light, it's told that it has the height, and gets across" {
  set_time_limit(10m)
  tab = gliding_on(10m)
  heard = advice_to_the_end(tab)
  expect heard[0] == "You have the height. Make for the lighthouse across the water."
  expect not heard.any(words => words.contains("Night")) and text_of(tab, "h1") == "Across!"
}
