// The title's buttons, and where the focus is.
import json
import test_tabs { css }
import ./helpers { click_each, give_up, open, open_with, outcome, standing, text_of }
import ./rules/journal { Journal }
import ./rules/migration { across_the_sound, after, days_lost, flying_after }

with test_tabs

test "another date's address discards nothing, and Begin asks first" {
  set_time_limit(120s)
  third_day = Journal { migration: after([:ditched, :across, :roosted]) }
  tab = open_with(third_day, address: "/?crossing=migration&day=7")
  click_each(tab, ["Begin", "Keep it"])
  expect text_of(tab, ".starts > *") == "Day 3 of 5, on the Narrows’ cape crag | Continue | Begin"
  expect tab.stored(:local, "migration") == json.encode(third_day)
  click_each(tab, ["Begin", "Replace it"])
  expect text_of(tab, "#day") == "Day 1 of 5" and tab.address() == "/?crossing=migration&day=7"
  give_up(tab)
  expect text_of(tab, ".eyebrow") == "The Sound · day 7"
}

test "Enter on the title continues a kept migration, and asks nothing" {
  set_time_limit(120s)
  tab = open_with(Journal { migration: across_the_sound() })
  tab.press("enter")
  expect tab.count(css("dialog")) == 0
  expect outcome(tab) == "Across! | Fly on | Roost here | Crossings"
}

test "with none kept, Enter begins one" {
  set_time_limit(120s)
  tab = open("/?crossing=migration&day=100")
  tab.press("enter")
  expect standing(tab) == "210 m | Day 1 of 5 | 60:00 | Flap · 12 left"
}

test "however the title opens, the focus is on its highlighted button" {
  set_time_limit(120s)
  migration = each(none, some(after([:ditched])), some(flying_after(days_lost(4))))
  tab = open_with(
    Journal { migration },
    address: each("/?crossing=migration", "/?crossing=narrows"),
  )
  expect tab.is_focused(css(".title .primary"))

  // It opens again after a flight, by when a migration is kept if that's what was flown.
  tab.press("enter")
  if tab.is_visible("Pause") { give_up(tab) }
  tab.click("Crossings")
  expect tab.is_focused(css(".title .primary"))
}

test "choosing a crossing with the keyboard leaves the focus on it" {
  set_time_limit(120s)
  tab = open_with(Journal { migration: across_the_sound() })
  for choice in ["#sound", "#migration", "#skerry"] {
    tab.press_in(css(choice), "enter")
    expect tab.is_focused(css(choice))
  }
}
