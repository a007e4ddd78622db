// A migration's days, on the page.
import test_tabs { BrowserTab, css, wait }
import ./helpers {
  click_each, continued, first_date_in_address, give_up, new_migration, next_morning, open, outcome,
  reload, standing, text_of,
}
import ./rules/flight { Ending }
import ./rules/migration { after, days_lost }

with test_tabs

test "a migration begins on the Sound's first roost, and its light runs while the hawk sits" {
  set_time_limit(120s)
  tab = open("/?crossing=migration&day=100")
  expect text_of(tab, "[aria-pressed=true] b") == "The Migration"
  tab.click("Begin")
  expect standing(tab) == "210 m | Day 1 of 5 | 60:00 | Flap · 12 left"
  expect text_of(tab, "#climb, #distance") == "At roost | 6.0 km"
  wait(2s)
  expect text_of(tab, "#light") == "59:52"
  expect tab.address() == "/?crossing=migration&day=100"
}

test "landing at a roost ends the day, and the next starts there with twelve flaps" {
  set_time_limit(120s)
  tab = new_migration()
  tab.press("space")
  tab.key_down("left")
  tab.key_down("down")
  wait(5s)
  expect outcome(tab) == "Roosted for the night | Next morning | Crossings"
  expect tab.is_visible("The air that was there all along")
  tab.click("Next morning")
  expect standing(tab) == "210 m | Day 2 of 5 | 60:00 | Flap · 12 left"
  expect tab.address() == "/?crossing=migration&day=100"
}

test "giving up on five mornings brings winter" {
  set_time_limit(5m)
  tab = new_migration()
  for day in 1..=4 {
    tab.click("Pause")
    expect tab.has_text(css("dialog"), "Giving up loses the day, and so does closing or reloading")
    tab.click("Give up and see the air")
    expect text_of(tab, ".eyebrow, h1") == "The Sound · day {99 + day} | Flight given up"
    expect text_of(tab, "#outlook")
      == "This day is lost. The next morning starts on the Sound’s first roost."
    expect text_of(tab, ".report footer button") == "Next morning | Crossings"
    tab.click("Next morning")
    expect text_of(tab, "#day") == "Day {day + 1} of 5"
  }

  give_up(tab)
  expect outcome(tab) == "Winter came | New migration | Crossings"
  expect tab.texts(css(".days .lost p"))
    == List.filled(5, "From the Sound’s first roost. Lost on the Sound: flight given up.")
  tab.click("Crossings")
  expect text_of(tab, "[aria-pressed=true] b, .best, .starts > *") == "The Migration | Begin"
}

test "after winter, New migration begins one at once on a random day, even in a small window" {
  set_time_limit(5m)
  (width, height) = each((320, 450), (568, 320))
  tab = new_migration()
  tab.resize(width, height)
  for _ in 0..4 {
    give_up(tab)
    tab.click("Next morning")
  }

  give_up(tab)
  tab.click("New migration")
  expect standing(tab) == "210 m | Day 1 of 5 | 60:00 | Flap · 12 left"
  expect text_of(tab, "#climb, #distance") == "At roost | 6.0 km" and tab.count(css("dialog")) == 0
  date = first_date_in_address(tab)
  expect 1 <= date <= 9999 and date != 100

  // It's the migration that's kept now, and its days follow that first one.
  reload(tab)
  tab.click("Continue")
  tab.click("Next morning")
  give_up(tab)
  expect text_of(tab, ".eyebrow") == "The Sound · day {date + 1}"
}

test "a single crossing after a migration is on the first day, and has no day count" {
  set_time_limit(120s)
  tab = new_migration()
  give_up(tab)
  tab.click("Next morning")
  give_up(tab)
  tab.click("Crossings")
  tab.click(css("#narrows"))
  tab.click("Begin")
  expect tab.address() == "/?crossing=narrows&day=100" and tab.count(css("#day")) == 0

  // It lands again, and the flight goes on.
  tab.press("space")
  tab.key_down("left")
  tab.key_down("down")
  wait(500ms)
  expect text_of(tab, "#flaps") == "Flap · 11 left"
  wait(5s)
  expect text_of(tab, "#climb, #flaps") == "At roost | Flap · 12 left"
}

// How far along the route a mark on the map is, in kilometers. The whole map is 25.6 km long.
fn marked_at(tab: BrowserTab, mark: Str) -> F64 {
  (map, box) = (tab.bounding_box(css(".route svg")), tab.bounding_box(css(mark)))
  (box.x + box.width / 2.0 - map.x) / map.width * 25.6
}

test "the map shows the hawk, the roost that it would fall back to and the days used" {
  set_time_limit(120s)

  // The crossings' first roosts are at 0.6, 7.2 and 14.8 km.
  (endings, hawk, roost, days): (List<Ending>, F64, F64, Int) = each(
    ([:across, :across], 14.2, 0.6, 1),
    ([:across, :roosted, :across, :ditched], 18.6, 9.35, 2),
  )
  tab = continued(after(endings))
  expect marked_at(tab, "#hawk").is_near(hawk, 0.1) and marked_at(tab, "#roost").is_near(roost, 0.1)
  expect text_of(tab, "#days-used") == "{days} of 5 days used"
}

test "the last report gives the flaps and the time of a day that a reload cut short" {
  set_time_limit(120s)
  tab = next_morning(after(days_lost(4)))
  for _ in 0..3 { tab.press("space") }
  wait(2s)
  reload(tab)
  tab.click("Last report")
  expect tab.texts(css(".days b"))[3..] == ["Day 4 · 5 flaps · 9:30", "Day 5 · 3 flaps · 0:08"]
}

test "a migration after a single crossing begins on the Sound, on that crossing's date" {
  set_time_limit(120s)
  tab = open("/?crossing=narrows&day=12")
  tab.click("Begin")
  give_up(tab)
  click_each(tab, ["Crossings", css("#migration"), "Begin"])
  expect tab.address() == "/?crossing=migration&day=12"
  expect text_of(tab, "#height, #distance, #needed, #day, #light")
    == "210 m | 6.0 km | 564 m | Day 1 of 5 | 60:00"
}
