// What the browser keeps, through reloads and other tabs.
import json
import test_tabs { BrowserTab, css, wait }
import ./helpers {
  click_each, continued, first_date_in_address, give_up, next_morning, open, open_with, outcome,
  reload, standing, text_of,
}
import ./rules/journal { Journal }
import ./rules/migration { across_the_sound, after, days_lost, flying_after }

with test_tabs

test "the title, a single crossing and a reload gain a hawk nothing, and a reload in flight loses the day" {
  set_time_limit(5m)
  tab = open_with(Journal { migration: across_the_sound() })
  click_each(tab, ["Continue", "Crossings", css("#skerry")])
  expect text_of(tab, ".starts > *") == "Begin"
  tab.click("Begin")
  reload(tab)
  tab.click(css("#migration"))
  expect text_of(tab, ".starts > *") == "Day 1 of 5, across the Sound | Continue | Begin"
  tab.click("Continue")
  expect text_of(tab, "#remaining dd") == "96 m | 7 | 50:30"
  expect outcome(tab) == "Across! | Fly on | Roost here | Crossings"
  tab.click("Fly on")
  expect standing(tab) == "96 m | Day 1 of 5 | 50:30 | Flap · 7 left"
  expect tab.address() == "/?crossing=migration&day=100"

  tab.press("left")
  wait(1s)
  for _ in 0..2 {
    reload(tab)
    expect text_of(tab, "#kept") == "Day 2 of 5, on the Sound’s first roost"
    tab.click("Continue")
    expect outcome(tab) == "Flight cut short | Next morning | Crossings"
  }

  tab.click("Next morning")
  expect standing(tab) == "210 m | Day 2 of 5 | 60:00 | Flap · 12 left"
  give_up(tab)
  expect text_of(tab, ".eyebrow") == "The Sound · day 101"
}

test "closing the page loses the day, even if the hawk is perched or waiting" {
  set_time_limit(120s)
  (choice, kept) = each(
    ("Fly on", "Day 2 of 5, on the Sound’s first roost"),
    ("Roost here", "Day 3 of 5, on the Narrows’ first roost"),
  )
  tab = continued(across_the_sound())
  tab.click(choice)
  tab.close()
  expect text_of(open("/?crossing=migration"), "#kept") == kept
}

test "a reload on the fifth day brings winter" {
  set_time_limit(120s)
  tab = next_morning(after(days_lost(4)))
  reload(tab)
  expect text_of(tab, ".starts button") == "Last report | Begin"
  tab.click("Last report")
  expect outcome(tab) == "Winter came | New migration | Crossings"
  click_each(tab, ["Crossings", "Begin"])
  expect text_of(tab, "#day") == "Day 1 of 5"
}

test "a browser that has only the crossings' bests shows them all, and nothing to continue" {
  set_time_limit(120s)
  tab = open("/?crossing=migration&day=7")
  tab.store(
    :local,
    "logbook",
    `{"bests":{"sound":{"flaps":1,"seconds":570},"narrows":{"flaps":2,"seconds":700},"skerry":{"flaps":3,"seconds":1300}}}`,
  )
  reload(tab)
  expect tab.texts(css(".best")) == [
    "Your best: 1 flap, in 9:30",
    "Your best: 2 flaps, in 11:40",
    "Your best: 3 flaps, in 21:40",
  ]
  expect text_of(tab, ".starts > *") == "Begin"
}

test "a damaged migration is dropped, and the crossings' bests aren't" {
  set_time_limit(120s)
  tab = open("/?crossing=migration&day=7")
  tab.store(:local, "logbook", `{"bests":{"sound":{"flaps":1,"seconds":570}}}`)
  tab.store(:local, "migration", `{"latest":{"first_day":100,"pa`)
  reload(tab)
  expect text_of(tab, ".best, .starts > *") == "Your best: 1 flap, in 9:30 | Begin"
  tab.click("Begin")
  expect tab.count(css("dialog")) == 0
  expect standing(tab) == "210 m | Day 1 of 5 | 60:00 | Flap · 12 left"
}

test "of two tabs at the same report, only one can fly on" {
  set_time_limit(120s)
  first = open_with(Journal { migration: across_the_sound() })
  second = open("/?crossing=migration&day=100")
  for tab in [first, second] { tab.click("Continue") }
  first.click("Fly on")
  wait(250ms)
  expect text_of(second, "#kept") == "Day 2 of 5, on the Sound’s first roost"

  // The second takes the first's flight for lost, and that ends it.
  click_each(second, ["Continue", "Next morning"])
  wait(250ms)
  expect first.is_visible("Begin") and text_of(second, "#day") == "Day 2 of 5"
}

test "a tab that hasn't heard of another's flight can't fly in that air, or save over it" {
  set_time_limit(120s)
  tab = continued(across_the_sound())
  is_flying = each(false, true)
  if is_flying { tab.click("Fly on") }
  elsewhere = json.encode(Journal { migration: after([:across, :ditched, :roosted]) })
  tab.store(:local, "migration", elsewhere, is_heard: false)
  tab.click(if is_flying { "Pause" } else { "Fly on" })
  expect text_of(tab, "#kept") == "Day 3 of 5, on the Sound’s cape crag"
  expect tab.stored(:local, "migration") == elsewhere
}

// The last report of a migration whose fifth day was cut short.
fn at_last_report() -> BrowserTab {
  tab = open_with(Journal { migration: flying_after(days_lost(4)) })
  tab.click("Last report")
  tab
}

test "a last report that has no replay can begin a new migration, which Crossings then keeps" {
  set_time_limit(120s)
  tab = at_last_report()
  tab.click("New migration")
  expect standing(tab) == "210 m | Day 1 of 5 | 60:00 | Flap · 12 left"
  date = first_date_in_address(tab)
  give_up(tab)
  expect date != 100 and text_of(tab, ".eyebrow") == "The Sound · day {date}"
  tab.click("Crossings")
  expect text_of(tab, "#kept") == "Day 2 of 5, on the Sound’s first roost"
}

test "New migration doesn't replace one that another tab has begun" {
  set_time_limit(120s)
  tab = at_last_report()
  elsewhere = json.encode(Journal { migration: after([:across]) })
  tab.store(:local, "migration", elsewhere, is_heard: false)
  tab.click("New migration")
  expect text_of(tab, "#kept") == "Day 1 of 5, across the Sound"
  expect tab.stored(:local, "migration") == elsewhere
  expect tab.address() == "/?crossing=migration&day=100"
}

test "a migration goes on in its tab when the browser can't save it" {
  set_time_limit(120s)
  tab = continued(across_the_sound())
  tab.set_storage_full(true)
  tab.click("Fly on")
  give_up(tab)
  tab.click("Next morning")
  expect text_of(tab, "#day") == "Day 2 of 5"
}
