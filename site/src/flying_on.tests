// A migration's later crossings, on the page. Each test starts from a migration that was kept.
import test_tabs { BrowserTab, css, wait }
import ./helpers {
  click_each, continued, first_date_in_address, flying_on, give_up, glide_to_report, outcome,
  reload, standing, text_of,
}
import ./rules/journal { Tally }
import ./rules/migration { across_after, across_the_sound }

with test_tabs

fn flock_row(tab: BrowserTab) -> List<Int> {
  List.filled_by(35, i => tab.color_at(css("#sky"), 5.0 + F64(i) * 10.0, 122.0).r)
}

test "a hawk that flies on is as it was, and nothing changes until it's steered or flaps" {
  set_time_limit(5m)
  tab = flying_on(across_the_sound())
  wait(500ms)
  picture = flock_row(tab)
  tab.press("p")
  tab.click("Fly on")
  wait(2s)
  expect standing(tab) == "96 m | Day 1 of 5 | 50:30 | Flap · 7 left" and flock_row(tab) == picture
  expect text_of(tab, "dt:has(+ #distance), #distance, #needed") == "Lighthouse | 6.8 km | 681 m"
  expect text_of(tab, ".coach") == "The sky waits for you. Steer or flap to fly on."

  match each("right", "space", "finger") {
    "finger" => tab.tap(css("#sky"))
    key => tab.press(key)
  }

  wait(1s)
  expect text_of(tab, "#light") == "50:26" and flock_row(tab) != picture
  expect tab.has_text(css(".coach"), "Glide to hawks")
}

test "the fields show through the crag that's behind a hawk that flies on" {
  set_time_limit(120s)
  tab = flying_on(across_the_sound(height: 20.0))
  wait(500ms)
  color = tab.color_at(css("#sky"), 180.0, 230.0)
  expect color.g > color.r
}

test "the replay of a hawk that flew on runs from that time of day" {
  set_time_limit(120s)
  tab = flying_on(across_the_sound())
  tab.press("down")
  wait(2500ms)
  give_up(tab)
  expect text_of(tab, ".eyebrow") == "The Narrows · day 100"
  expect text_of(tab, "#moment") == "9:30 · 96 m" and tab.value("Time") == "570"
  wait(3s)
  expect text_of(tab, "#moment") == "9:40 · 82 m" and tab.value("Time") == "580"
  tab.click("Play replay")
  expect text_of(tab, "#moment") == "9:30 · 96 m"
}

test "a hawk with no flaps left gets the height that's still to come, or else can roost" {
  set_time_limit(120s)
  tab = continued(across_the_sound(flaps: 12, height: 20.0, beats_due: 10))
  if each(false, true) {
    tab.click("Roost here")
    expect standing(tab) == "210 m | Day 2 of 5 | 60:00 | Flap · 12 left"
    expect text_of(tab, "#climb, #distance") == "At roost | 7.0 km"
    return
  }

  tab.click("Fly on")
  expect standing(tab) == "20 m | Day 1 of 5 | 50:30 | Flap · 0 left"
  tab.press("down")

  // It gains 10 m and sinks 2.8 m.
  wait(500ms)
  expect text_of(tab, "#height") == "27 m"
}

test "a hawk that flies into the cape's crag starts the next morning there" {
  set_time_limit(5m)
  tab = flying_on(across_the_sound(flaps: 10, height: 230.0))

  // The crosswind carries a straight glide onto that crag.
  glide_to_report(tab)
  expect outcome(tab) == "Roosted for the night | Next morning | Crossings"
  tab.click("Next morning")
  expect standing(tab) == "120 m | Day 2 of 5 | 60:00 | Flap · 12 left"
  give_up(tab)
  expect text_of(tab, ".eyebrow") == "The Narrows · day 101"
  expect text_of(tab, "#outlook")
    == "This day is lost. The next morning starts on the Narrows’ cape crag."
}

test "on the fifth day, a hawk that gets across the Narrows can only fly on" {
  set_time_limit(5m)
  tab = flying_on(across_the_sound(day: 5, height: 780.0))
  glide_to_report(tab)
  expect outcome(tab) == "Across! | Fly on | Crossings"

  // What the report says is left is what the hawk has, even after a reload.
  [height, flaps, light] = tab.texts(css("#remaining dd")) else panic("three things are left")
  expect flaps == "7" and light.starts_with("42:")
  reload(tab)
  tab.click("Continue")
  tab.click("Fly on")
  expect standing(tab) == "{height} | Day 5 of 5 | {light} | Flap · 7 left"
  expect text_of(tab, "dt:has(+ #distance)") == "The island"
    and tab.stored(:local, "logbook") is none
}

test "a low hawk hears that a roost ends the day, and on the fifth day hears of none" {
  set_time_limit(120s)
  (day, advice) = each(
    (4, "You’re low! Flap, find lift, or fly into a crag to roost, which ends the day."),
    (5, "You’re low! Flap, or find lift."),
  )
  tab = flying_on(across_the_sound(day: day, height: 40.0))
  tab.press("down")
  wait(500ms)
  expect text_of(tab, ".coach") == advice
}

test "getting across the Skerry completes the migration, and sets its best and no other" {
  set_time_limit(10m)
  migration = across_after([:across, :roosted, :ditched], flaps: 4, height: 1300.0)
  tab = flying_on(migration, best: Tally { days: 3, flaps: 15, seconds: 600 })
  glide_to_report(tab)
  expect outcome(tab) == "Migration complete | New migration | Crossings"
  expect tab.texts(css(".days p")) == [
    "From the Sound’s first roost. Roosted on the Narrows’ cape crag.",
    "From the Narrows’ cape crag. Lost on the Narrows: down in the sea.",
    "From the Narrows’ cape crag. Across the Skerry.",
  ]

  // The wind sets it wide of the lighthouse, so the glide is 10.24 km at 12.99 m/s, or 13:08.
  expect text_of(tab, ".days b")
    == "Day 1 · 5 flaps · 9:30 | Day 2 · 5 flaps · 9:30 | Day 3 · 4 flaps · 22:38"
  expect text_of(tab, "#totals dd") == "3 | 9 | 32:08"

  // The smallest windows have room for the buttons, and can scroll to the replay's last moment.
  for (width, height) in [(320, 450), (568, 320)] {
    tab.resize(width, height)
    tab.click(css("[aria-label='Moments to replay'] li:last-child button"))
    panel = tab.bounding_box(css(".report"))
    for button in tab.bounding_boxes(css(".report footer button")) {
      expect button.y + button.height <= panel.y + panel.height
      expect button.x + button.width <= panel.x + panel.width
    }

    rows = tab.bounding_boxes(css(".report li"))
    expect rows.all(row => rows.count(other => other.overlaps(row)) == 1)
  }

  reload(tab)
  expect text_of(tab, ".best, .starts > *") == "Your best: 3 days, 9 flaps, in 32:08 | Begin"
}

test "after a completed migration, New migration begins another and keeps the best that was just set" {
  set_time_limit(10m)
  migration = across_after([:across], flaps: 4, height: 1300.0)
  tab = flying_on(migration, best: Tally { days: 2, flaps: 0, seconds: 600 })
  glide_to_report(tab)
  expect outcome(tab) == "Migration complete | New migration | Crossings"
  [_, _, time] = tab.texts(css("#totals dd")) else panic("a score has three figures")
  tab.click("New migration")
  expect standing(tab) == "210 m | Day 1 of 5 | 60:00 | Flap · 12 left"
  expect text_of(tab, "#climb, #distance") == "At roost | 6.0 km"
    and first_date_in_address(tab) != 100
  reload(tab)
  expect text_of(tab, ".best") == "Your best: 1 day, 4 flaps, in {time}"
}

test "only steering or a flap ends the wait, even a flap that the hawk hasn't got" {
  set_time_limit(120s)
  tab = flying_on(across_the_sound(flaps: 12, height: 300.0))
  for key in ["m", "ctrl+right", "x"] { tab.press(key) }
  wait(2s)
  expect standing(tab) == "300 m | Day 1 of 5 | 50:30 | Flap · 0 left"
  expect text_of(tab, ".coach") == "The sky waits for you. Steer to fly on."
  tab.press("space")
  wait(1s)
  expect standing(tab) == "294 m | Day 1 of 5 | 50:26 | Flap · 0 left"
}

test "a wait that's given up doesn't hold up the next flight" {
  set_time_limit(120s)
  tab = flying_on(across_the_sound(height: 300.0))
  give_up(tab)
  expect text_of(tab, "#outlook")
    == "This day is lost. The next morning starts on the Sound’s first roost."
  if each(false, true) {
    tab.click("Next morning")
    wait(2s)
    expect text_of(tab, "#day, #light") == "Day 2 of 5 | 59:52"
  } else {
    click_each(tab, ["Crossings", css("#skerry"), "Begin"])
    expect tab.address() == "/?crossing=skerry&day=100"
  }

  expect text_of(tab, ".coach")
    == "Hawks with gold trails are climbing. Pick some out, then flap to take off."
}
