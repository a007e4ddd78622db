// A migration's days, from the first morning to its end and the next migration.
import test_tabs { css, wait }
import ./helpers {
  click_each, first_date_in_address, flying_on, give_up, glide_to_report, new_migration, open,
  outcome, reload, standing, text_of,
}
import ./rules/journal { Tally }
import ./rules/migration { across_after, across_the_sound }

with test_tabs

test "a migration begins on the Sound's first roost, and its light runs while the hawk sits" {
  set_time_limit(120s)
  tab = open("/?crossing=migration&day=100")
  expect text_of(tab, "[aria-pressed=true] b") == "The Migration"
  tab.click("Begin")
  expect standing(tab) == "210 m | Day 1 of 5 | 60:00 | Flap · 12 left"
  expect text_of(tab, "#climb, #distance") == "At roost | 6.0 km"
  wait(2s)
  expect text_of(tab, "#light") == "59:52"
  expect tab.address() == "/?crossing=migration&day=100"
}

test "a migration after a single crossing begins on the Sound, on that crossing's date" {
  set_time_limit(120s)
  tab = open("/?crossing=narrows&day=12")
  tab.click("Begin")
  give_up(tab)
  click_each(tab, ["Crossings", css("#migration"), "Begin"])
  expect tab.address() == "/?crossing=migration&day=12"
  expect text_of(tab, "#height, #distance, #needed, #day, #light")
    == "210 m | 6.0 km | 564 m | Day 1 of 5 | 60:00"
}

test "a single crossing after a migration is on its first date, and has no day count" {
  set_time_limit(120s)
  tab = new_migration()
  give_up(tab)
  tab.click("Next morning")
  give_up(tab)
  tab.click("Crossings")
  tab.click(css("#narrows"))
  tab.click("Begin")
  expect tab.address() == "/?crossing=narrows&day=100" and tab.count(css("#day")) == 0

  // It lands again, and the flight goes on.
  tab.press("space")
  tab.key_down("left")
  tab.key_down("down")
  wait(500ms)
  expect text_of(tab, "#flaps") == "Flap · 11 left"
  wait(5s)
  expect text_of(tab, "#climb, #flaps") == "At roost | Flap · 12 left"
}

test "landing at a roost ends the day, and the next starts there with twelve flaps" {
  set_time_limit(120s)
  tab = new_migration()
  tab.press("space")
  tab.key_down("left")
  tab.key_down("down")
  wait(5s)
  expect outcome(tab) == "Roosted for the night | Next morning | Crossings"
  expect tab.is_visible("The air that was there all along")
  tab.click("Next morning")
  expect standing(tab) == "210 m | Day 2 of 5 | 60:00 | Flap · 12 left"
  expect tab.address() == "/?crossing=migration&day=100"
}

test "a hawk that flies into the cape's crag starts the next morning there" {
  set_time_limit(5m)
  tab = flying_on(across_the_sound(flaps: 10, height: 230.0))

  // The crosswind carries a straight glide onto that crag.
  glide_to_report(tab)
  expect outcome(tab) == "Roosted for the night | Next morning | Crossings"
  tab.click("Next morning")
  expect standing(tab) == "120 m | Day 2 of 5 | 60:00 | Flap · 12 left"
  give_up(tab)
  expect text_of(tab, ".eyebrow") == "The Narrows · day 101"
  expect text_of(tab, "#outlook")
    == "This day is lost. The next morning starts on the Narrows’ cape crag."
}

test "giving up on five mornings brings winter" {
  set_time_limit(5m)
  tab = new_migration()
  for day in 1..=4 {
    tab.click("Pause")
    expect tab.has_text(css("dialog"), "Giving up loses the day, and so does closing or reloading")
    tab.click("Give up and see the air")
    expect text_of(tab, ".eyebrow, h1") == "The Sound · day {99 + day} | Flight given up"
    expect text_of(tab, "#outlook")
      == "This day is lost. The next morning starts on the Sound’s first roost."
    expect text_of(tab, ".report footer button") == "Next morning | Crossings"
    tab.click("Next morning")
    expect text_of(tab, "#day") == "Day {day + 1} of 5"
  }

  give_up(tab)
  expect outcome(tab) == "Winter came | New migration | Crossings"
  expect tab.texts(css(".days .lost p"))
    == List.filled(5, "From the Sound’s first roost. Lost on the Sound: flight given up.")
  tab.click("Crossings")
  expect text_of(tab, "[aria-pressed=true] b, .best, .starts > *") == "The Migration | Begin"
}

test "after winter, New migration begins one at once on a random day, even in a small window" {
  set_time_limit(5m)
  (width, height) = each((320, 450), (568, 320))
  tab = new_migration()
  tab.resize(width, height)
  for _ in 0..4 {
    give_up(tab)
    tab.click("Next morning")
  }

  give_up(tab)
  tab.click("New migration")
  expect standing(tab) == "210 m | Day 1 of 5 | 60:00 | Flap · 12 left"
  expect text_of(tab, "#climb, #distance") == "At roost | 6.0 km" and tab.count(css("dialog")) == 0
  date = first_date_in_address(tab)
  expect 1 <= date <= 9999 and date != 100

  // It's the migration that's kept now, and its days follow that first one.
  reload(tab)
  tab.click("Continue")
  tab.click("Next morning")
  give_up(tab)
  expect text_of(tab, ".eyebrow") == "The Sound · day {date + 1}"
}

test "getting across the Skerry completes the migration, and sets its best and no other" {
  set_time_limit(10m)
  migration = across_after([:across, :roosted, :ditched], flaps: 4, height: 1300.0)
  tab = flying_on(migration, best: Tally { days: 3, flaps: 15, seconds: 600 })
  glide_to_report(tab)
  expect outcome(tab) == "Migration complete | New migration | Crossings"
  expect tab.texts(css(".days p")) == [
    "From the Sound’s first roost. Roosted on the Narrows’ cape crag.",
    "From the Narrows’ cape crag. Lost on the Narrows: down in the sea.",
    "From the Narrows’ cape crag. Across the Skerry.",
  ]

  // The wind sets it wide of the lighthouse, so the glide is 10.24 km at 12.99 m/s, or 13:08.
  expect text_of(tab, ".days b")
    == "Day 1 · 5 flaps · 9:30 | Day 2 · 5 flaps · 9:30 | Day 3 · 4 flaps · 22:38"
  expect text_of(tab, "#totals dd") == "3 | 9 | 32:08"

  // The smallest windows have room for the buttons, and can scroll to the replay's last moment.
  for (width, height) in [(320, 450), (568, 320)] {
    tab.resize(width, height)
    tab.click(css("[aria-label='Moments to replay'] li:last-child button"))
    panel = tab.bounding_box(css(".report"))
    for button in tab.bounding_boxes(css(".report footer button")) {
      expect button.y + button.height <= panel.y + panel.height
      expect button.x + button.width <= panel.x + panel.width
    }

    rows = tab.bounding_boxes(css(".report li"))
    expect rows.all(row => rows.count(other => other.overlaps(row)) == 1)
  }

  reload(tab)
  expect text_of(tab, ".best, .starts > *") == "Your best: 3 days, 9 flaps, in 32:08 | Begin"
}

test "after a completed migration, New migration begins another and keeps the best that was just set" {
  set_time_limit(10m)
  migration = across_after([:across], flaps: 4, height: 1300.0)
  tab = flying_on(migration, best: Tally { days: 2, flaps: 0, seconds: 600 })
  glide_to_report(tab)
  expect outcome(tab) == "Migration complete | New migration | Crossings"
  [_, _, time] = tab.texts(css("#totals dd")) else panic("a score has three figures")
  tab.click("New migration")
  expect standing(tab) == "210 m | Day 1 of 5 | 60:00 | Flap · 12 left"
  expect text_of(tab, "#climb, #distance") == "At roost | 6.0 km"
    and first_date_in_address(tab) != 100
  reload(tab)
  expect text_of(tab, ".best") == "Your best: 1 day, 4 flaps, in {time}"
}
