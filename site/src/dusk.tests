// What the page says when the light is running out.
import test_tabs { BrowserTab }
import ./helpers { advice_to_the_end, continued, flying_on, reload, text_of }
import ./rules/flight { Ending }
import ./rules/migration { across_after, across_the_sound }

with test_tabs

// A hawk that has flown on over the Narrows at 800 m, with this much light.
fn gliding_on(light: Duration, day: Int = 1) -> BrowserTab {
  tab = flying_on(across_the_sound(day: day, time: 1h - light, height: 800.0))
  expect text_of(tab, ".coach") == "The sky waits for you. Steer or flap to fly on."
  tab.press("down")
  tab
}

const nightfall = "Night will fall before you reach the land ahead."

test "with 5:00 of light for a glide of 8:06, a hawk hears only that night will fall" {
  set_time_limit(10m)
  (day, advice): (Int, List<Text>) =
    each((1, ["{nightfall} Roost on a crag, which ends the day.", nightfall]), (5, [nightfall]))
  tab = gliding_on(5m, day: day)
  expect advice_to_the_end(tab) == advice
  expect text_of(tab, "h1") == if day == 5 { "Winter came" } else { "Night fell" }
}

test "with 10:00 of light, it's told that it has the height, and gets across" {
  set_time_limit(10m)
  tab = gliding_on(10m)
  heard = advice_to_the_end(tab)
  expect heard[0] == "You have the height. Make for the lighthouse across the water."
  expect not heard.any(words => words.contains("Night")) and text_of(tab, "h1") == "Across!"

  // That leaves under two minutes. The report is the same with its replay, and from "Continue".
  report = "{too_late} {stakes} | Roost here"
  expect way_ahead(tab) == report
  reload(tab)
  tab.click("Continue")
  expect way_ahead(tab) == report
}

const too_late = "The light won’t last the next crossing."

const stakes =
  "Roosting ends the day. Fly on and lose it, and you’re back on the Sound’s first roost."

// What the report says of the way ahead, and then its highlighted button.
fn way_ahead(tab: BrowserTab) -> Text { text_of(tab, "#outlook, .report .primary") }

test "the report says when the light won't last the next crossing, and highlights the roost" {
  set_time_limit(120s)
  (crossings, light, report) = each(
    (1, 8m, "{too_late} {stakes} | Roost here"),
    (1, 8m + 15s, "{stakes} | Fly on"),
    (2, 12m + 50s, "{too_late} {stakes} | Roost here"),
    (2, 13m + 5s, "{stakes} | Fly on"),
  )
  before = List.filled(crossings - 1, Ending.across)
  tab = continued(across_after(before, time: 1h - light))
  expect way_ahead(tab) == report
  expect text_of(tab, ".report footer button") == "Fly on | Roost here | Crossings"
}

test "on the fifth day it says so too, and offers only to fly on" {
  set_time_limit(120s)
  tab = continued(across_the_sound(day: 5, time: 52m, height: 800.0))
  expect way_ahead(tab) == "{too_late} It’s the last day, and the Narrows is next. | Fly on"
  expect text_of(tab, ".report footer button") == "Fly on | Crossings"
}
