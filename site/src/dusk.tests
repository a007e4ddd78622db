// What the page says when the light is running out.
import test_tabs { BrowserTab, css, wait }
import ./helpers { advice_to_the_end, continued, text_of }
import ./rules/flight { Ending }
import ./rules/migration { Migration, after, begin, end_flight }

with test_tabs

// Across the Sound with 7 flaps and this much light, on one of the five days from day 100.
fn across_the_sound(light: Duration, day: Int = 1, height: F64 = 800.0) -> Migration {
  var flown = begin(100).0
  for _ in 1..day { _ = flown.choose(:next_morning) }
  end_flight(edit flown, :across, time: 1h - light, height: height)
  flown
}

fn flying_on(flown: Migration) -> BrowserTab {
  tab = continued(flown)
  tab.click("Fly on")
  expect text_of(tab, ".coach") == "The sky waits for you. Steer or flap to fly on."
  tab.press("down")
  tab
}

const nightfall = "Night will fall before you reach the land ahead."

test "with 5:00 of light for a glide of 8:06, a hawk hears only that night will fall" {
  set_time_limit(10m)
  (day, advice): (Int, List<Text>) = each(
    (1, ["{nightfall} Roost on a crag, which ends the day.", nightfall]),
    (5, [nightfall]),
  )
  tab = flying_on(across_the_sound(5m, day: day))
  expect advice_to_the_end(tab) == advice
  expect text_of(tab, "h1") == if day == 5 { "Winter came" } else { "Night fell" }
}

test "with 10:00 of light, it's told that it has the height, and gets across" {
  set_time_limit(10m)
  tab = flying_on(across_the_sound(10m))
  heard = advice_to_the_end(tab)
  expect heard[0] == "You have the height. Make for the lighthouse across the water."
  expect not heard.any(words => words.contains("Night")) and text_of(tab, "h1") == "Across!"
}
