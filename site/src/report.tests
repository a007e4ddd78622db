// What the reports say of a flight, and of a migration's route and the way ahead.
import test_tabs { BrowserTab, css, wait }
import ./helpers {
  continued, flying_on, give_up, glide_to_report, next_morning, reload, single_crossing, text_of,
  wait_for_report,
}
import ./rules/flight { Ending }
import ./rules/migration { across_after, across_the_sound, after, days_lost }

with test_tabs

test "a hawk that circles down into a field is told so, and can jump to that moment" {
  set_time_limit(5m)
  tab = single_crossing()
  tab.press("space")

  // It turns about, and flies behind the roost, where there are no columns.
  tab.key_down("left")
  wait(4500ms)
  tab.key_up("left")
  wait(8s)
  tab.key_down("left")
  tab.key_down("down")
  wait(20s)
  expect text_of(tab, "h1") == "Down in the fields"
  expect text_of(tab, ".report li") == "0:51 Circled with no good lift nearby"
  tab.click(css(".report li button"))
  expect text_of(tab, "#moment").starts_with("0:51")
}

test "the report colors a real climb, and not one that barely held height" {
  set_time_limit(5m)
  (glide, words, climbs) =
    each((8s, "Climbed 22 m, on 61% of the core’s lift", 1), (9250ms, "Barely held height", 0))
  tab = single_crossing(date: 3)
  tab.press("space")
  wait(glide)
  tab.key_down("left")
  tab.key_down("down")
  wait(6s)
  give_up(tab)
  expect tab.is_visible(words) and tab.count(css(".report .climb")) == climbs
}

test "two climbs in one spell are both listed, and each replays from its own start" {
  set_time_limit(10m)
  tab = single_crossing(date: 14)
  tab.resize(360, 500)
  tab.press("space")
  wait(21s)
  tab.key_down("right")
  tab.key_down("down")
  wait_for_report(tab, 10m)
  expect not tab.has_text(css(".report"), "Circled")

  // The hawk rises from 109 m to 532 m, sinks to 74 m, and rises to 657 m.
  expect tab.count(css(".report .climb")) == 2
  for (gain, moment) in [("Climbed 423 m", "1:24 · 109 m"), ("Climbed 582 m", "10:26 · 74 m")] {
    tab.click(css(".report .climb", showing: gain))
    expect text_of(tab, "#moment") == moment
  }
}

test "circles one way and then the other are one spell, unless a long straight parts them" {
  set_time_limit(5m)
  (straight, lines) = each(
    (0s, "0:20 Circled with no good lift nearby"),
    (2s, "0:20 Circled in vain, 298 m from a core"),
    (4s, "0:20 Circled with no good lift nearby | 1:00 Circled in vain, 188 m from a core"),
  )
  tab = single_crossing()
  tab.press("space")
  wait(5s)
  tab.key_down("down")
  tab.key_down("right")
  wait(6s)
  tab.key_up("right")
  wait(straight)
  tab.key_down("left")
  wait(6s)
  give_up(tab)
  expect text_of(tab, ".report li") == lines
}

// How far along the route a mark on the map is, in kilometers. The whole map is 25.6 km long.
fn marked_at(tab: BrowserTab, mark: Str) -> F64 {
  (map, box) = (tab.bounding_box(css(".route svg")), tab.bounding_box(css(mark)))
  (box.x + box.width / 2.0 - map.x) / map.width * 25.6
}

test "the map shows the hawk, the roost that it would fall back to and the days used" {
  set_time_limit(120s)

  // The crossings' first roosts are at 0.6, 7.2 and 14.8 km.
  (endings, hawk, roost, days): (List<Ending>, F64, F64, Int) = each(
    ([:across, :across], 14.2, 0.6, 1),
    ([:across, :roosted, :across, :ditched], 18.6, 9.35, 2),
  )
  tab = continued(after(endings))
  expect marked_at(tab, "#hawk").is_near(hawk, 0.1) and marked_at(tab, "#roost").is_near(roost, 0.1)
  expect text_of(tab, "#days-used") == "{days} of 5 days used"
}

test "the last report gives the flaps and the time of a day that a reload cut short" {
  set_time_limit(120s)
  tab = next_morning(after(days_lost(4)))
  for _ in 0..3 { tab.press("space") }
  wait(2s)
  reload(tab)
  tab.click("Last report")
  expect tab.texts(css(".days b"))[3..] == ["Day 4 · 5 flaps · 9:30", "Day 5 · 3 flaps · 0:08"]
}

const light_warning = "The light won’t last the next crossing."

const stakes =
  "Roosting ends the day. Fly on and lose it, and you’re back on the Sound’s first roost."

// What the report says of the way ahead, and then its highlighted button.
fn way_ahead(tab: BrowserTab) -> Text { text_of(tab, "#outlook, .report .primary") }

test "the report says when the light won't last the next crossing, and highlights the roost" {
  set_time_limit(120s)
  (crossings, light, report) = each(
    (1, 8m, "{light_warning} {stakes} | Roost here"),
    (1, 8m + 15s, "{stakes} | Fly on"),
    (2, 12m + 50s, "{light_warning} {stakes} | Roost here"),
    (2, 13m + 5s, "{stakes} | Fly on"),
  )
  before = List.filled(crossings - 1, Ending.across)
  tab = continued(across_after(before, time: 1h - light))
  expect way_ahead(tab) == report
  expect text_of(tab, ".report footer button") == "Fly on | Roost here | Crossings"
}

test "it says so after a flight that leaves under two minutes, with its replay and from Continue" {
  set_time_limit(10m)
  tab = flying_on(across_the_sound(time: 50m, height: 800.0))
  glide_to_report(tab)
  report = "{light_warning} {stakes} | Roost here"
  expect way_ahead(tab) == report
  reload(tab)
  tab.click("Continue")
  expect way_ahead(tab) == report
}

test "on the fifth day it says so too, and offers only to fly on" {
  set_time_limit(120s)
  tab = continued(across_the_sound(day: 5, time: 52m, height: 800.0))
  expect way_ahead(tab) == "{light_warning} It’s the last day, and the Narrows is next. | Fly on"
  expect text_of(tab, ".report footer button") == "Fly on | Crossings"
}
