// Flying on to the next crossing, and the wait before it.
import test_tabs { BrowserTab, css, wait }
import ./helpers {
  click_each, continued, flying_on, give_up, glide_to_report, outcome, reload, standing, text_of,
}
import ./rules/migration { across_the_sound }

with test_tabs

fn flock_row(tab: BrowserTab) -> List<Int> {
  List.filled_by(35, i => tab.color_at(css("#sky"), 5.0 + F64(i) * 10.0, 122.0).r)
}

test "a hawk that flies on is as it was, and nothing changes until it's steered or flaps" {
  set_time_limit(5m)
  tab = flying_on(across_the_sound())
  wait(500ms)
  picture = flock_row(tab)
  tab.press("p")
  tab.click("Fly on")
  wait(2s)
  expect standing(tab) == "96 m | Day 1 of 5 | 50:30 | Flap · 7 left" and flock_row(tab) == picture
  expect text_of(tab, "dt:has(+ #distance), #distance, #needed") == "Lighthouse | 6.8 km | 681 m"
  expect text_of(tab, ".coach") == "The sky waits for you. Steer or flap to fly on."

  match each("right", "space", "finger") {
    "finger" => tab.tap(css("#sky"))
    key => tab.press(key)
  }

  wait(1s)
  expect text_of(tab, "#light") == "50:26" and flock_row(tab) != picture
  expect tab.has_text(css(".coach"), "Glide to hawks")
}

test "only steering or a flap ends the wait, even a flap that the hawk hasn't got" {
  set_time_limit(120s)
  tab = flying_on(across_the_sound(flaps: 12, height: 300.0))
  for key in ["m", "ctrl+right", "x"] { tab.press(key) }
  wait(2s)
  expect standing(tab) == "300 m | Day 1 of 5 | 50:30 | Flap · 0 left"
  expect text_of(tab, ".coach") == "The sky waits for you. Steer to fly on."
  tab.press("space")
  wait(1s)
  expect standing(tab) == "294 m | Day 1 of 5 | 50:26 | Flap · 0 left"
}

test "a wait that's given up doesn't hold up the next flight" {
  set_time_limit(120s)
  tab = flying_on(across_the_sound(height: 300.0))
  give_up(tab)
  expect text_of(tab, "#outlook")
    == "This day is lost. The next morning starts on the Sound’s first roost."
  if each(false, true) {
    tab.click("Next morning")
    wait(2s)
    expect text_of(tab, "#day, #light") == "Day 2 of 5 | 59:52"
  } else {
    click_each(tab, ["Crossings", css("#skerry"), "Begin"])
    expect tab.address() == "/?crossing=skerry&day=100"
  }

  expect text_of(tab, ".coach")
    == "Hawks with gold trails are climbing. Pick some out, then flap to take off."
}

test "the fields show through the crag that's behind a hawk that flies on" {
  set_time_limit(120s)
  tab = flying_on(across_the_sound(height: 20.0))
  wait(500ms)
  color = tab.color_at(css("#sky"), 180.0, 230.0)
  expect color.g > color.r
}

test "a hawk with no flaps left gets the height that's still to come, or else can roost" {
  set_time_limit(120s)
  tab = continued(across_the_sound(flaps: 12, height: 20.0, beats_due: 10))
  if each(false, true) {
    tab.click("Roost here")
    expect standing(tab) == "210 m | Day 2 of 5 | 60:00 | Flap · 12 left"
    expect text_of(tab, "#climb, #distance") == "At roost | 7.0 km"
    return
  }

  tab.click("Fly on")
  expect standing(tab) == "20 m | Day 1 of 5 | 50:30 | Flap · 0 left"
  tab.press("down")

  // It gains 10 m and sinks 2.8 m.
  wait(500ms)
  expect text_of(tab, "#height") == "27 m"
}

test "on the fifth day, a hawk that gets across the Narrows can only fly on" {
  set_time_limit(5m)
  tab = flying_on(across_the_sound(day: 5, height: 780.0))
  glide_to_report(tab)
  expect outcome(tab) == "Across! | Fly on | Crossings"

  // What the report says is left is what the hawk has, even after a reload.
  [height, flaps, light] = tab.texts(css("#remaining dd")) else panic("three things are left")
  expect flaps == "7" and light.starts_with("42:")
  reload(tab)
  tab.click("Continue")
  tab.click("Fly on")
  expect standing(tab) == "{height} | Day 5 of 5 | {light} | Flap · 7 left"
  expect text_of(tab, "dt:has(+ #distance)") == "The island"
    and tab.stored(:local, "logbook") is none
}
