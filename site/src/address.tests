// The page's address, which is how a sky is shared.
import test_tabs { BrowserTab, css, wait }
import ./helpers { click_each, give_up, open, open_with, reload, single_crossing, text_of }
import ./rules/crossing { Crossing }
import ./rules/journal { Journal }
import ./rules/migration { after }

with test_tabs

// Gives up the flight, and returns the crossing and the day that its report names.
fn reported_sky(tab: BrowserTab) -> (Text, Text) {
  give_up(tab)
  heading = text_of(tab, ".eyebrow")
  (title, some(date)) = heading.cut_text(" · day ") else panic("the report names no day")
  (title, date)
}

test "after a new day on the Narrows, a reload gives that crossing and that day" {
  set_time_limit(120s)
  tab = single_crossing(:narrows)
  expect tab.address() == "/?crossing=narrows&day=1"
  give_up(tab)
  tab.click("New day")
  (_, date) = reported_sky(tab)
  expect date != "1" and tab.address() == "/?crossing=narrows&day={date}"
  tab.reload()
  tab.click("Begin")
  expect reported_sky(tab) == ("The Narrows", date)
}

test "an address chooses its crossing on the title, or else the Sound" {
  set_time_limit(120s)
  (query, title) = each(
    ("crossing=skerry&day=12", "The Skerry"),
    ("day=12", "The Sound"),
    ("crossing=atlantis&day=12", "The Sound"),
  )
  tab = open("/?{query}")
  expect text_of(tab, "[aria-pressed=true] b") == title
  tab.click("Begin")
  expect reported_sky(tab) == (title, "12")
}

test "if the address has no day that can be read, it gets the one that was drawn" {
  set_time_limit(120s)
  (address, name) = each(("/", "sound"), ("/?crossing=skerry&day=soon", "skerry"))
  tab = open(address)
  tab.click("Begin")
  (_, date) = reported_sky(tab)
  expect date.to_int() is some(1..=9999) and tab.address() == "/?crossing={name}&day={date}"
}

test "however a flight begins, its address gives a friend that crossing and day" {
  set_time_limit(5m)
  (crossing, date) =
    each((Crossing.sound, 0), (Crossing.narrows, -7), (Crossing.skerry, 2147483647))
  tab = open("/?crossing=narrows&day={date}")
  ways: List<List<Text>> = [
    [css("#{crossing.name}"), "Begin"],
    ["New day"],
    ["Same sky again"],
    ["Crossings", css(if crossing == :sound { "#skerry" } else { "#sound" }), "Begin"],
  ]
  for buttons in ways {
    click_each(tab, buttons)
    address = tab.address()
    sky = reported_sky(tab)
    friend = open(address)
    friend.click("Begin")
    expect reported_sky(friend) == sky
    friend.close()
  }
}

// A row of pixels through the Narrows' flock on day 1, after another second of flying in its air.
fn flock_soon(tab: BrowserTab) -> List<Int> {
  wait(1s)
  List.filled_by(60, i => tab.color_at(css("#sky"), 50.0 + F64(i) * 10.0, 195.0).r)
}

test "the flock is the same after a reload, however long the title was left showing" {
  set_time_limit(120s)

  // In a wider window the title moves the camera aside, which would shift the picture.
  tab = open("/?day=1")
  tab.resize(700, 800)
  wait(500ms)
  tab.click(css("#narrows"))
  tab.click("Begin")
  flock = flock_soon(tab)
  expect flock_soon(tab) != flock
  reload(tab)
  wait(3s)
  tab.click("Begin")
  expect flock_soon(tab) == flock
}

test "Continue puts the kept migration's first date in the address" {
  set_time_limit(120s)
  tab = open_with(Journal { migration: after([:ditched]) }, address: "/?crossing=migration&day=7")
  click_each(tab, ["Continue", "Next morning"])
  expect tab.address() == "/?crossing=migration&day=100"
}

test "Back skips the addresses of the flights" {
  set_time_limit(120s)
  tab = open("/?day=5")
  tab.visit("/?day=1")
  tab.click("Begin")
  give_up(tab)
  tab.click("New day")
  tab.back()
  expect tab.address() == "/?day=5"
}
