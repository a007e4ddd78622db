// The replay's controls, and the air that it shows.
import test_tabs { BrowserTab, css, wait }
import ./helpers { flying_on, give_up, single_crossing, text_of }
import ./paint/camera { Camera, Screen, Shot }
import ./rules/migration { across_after, across_the_sound }
import ./rules/sky { Sky }
import ./rules/vector { Vector }

with test_tabs

// Sixteen of the hawk's seconds: one flap from 210 m, and then a glide.
fn short_replay() -> BrowserTab {
  tab = single_crossing()
  tab.press("space")
  wait(4s)
  give_up(tab)
  tab
}

test "a replay plays to its end, can be scrubbed, and plays again from the start" {
  set_time_limit(120s)
  tab = short_replay()
  wait(3s)
  expect text_of(tab, "#moment") == "0:16 · 203 m"
  tab.click("1×")
  tab.click("Play replay")
  wait(1s)
  expect text_of(tab, "#moment") == "0:04 · 219 m"
  tab.type("Time", "10")
  wait(500ms)
  expect text_of(tab, "#moment") == "0:10 · 211 m"
}

test "the report gives the flight's figures, and the chart shows a glide over land" {
  set_time_limit(120s)
  tab = short_replay()
  expect text_of(tab, ".report dd") == "0:16 | 1 | 221 m"
  drawn = ["land", "water", "soaring", "sinking"].filter(
    part => tab.attribute(css("path.{part}"), "d") != ""
  )
  expect drawn == ["land", "sinking"]
}

test "the replay of a hawk that flew on runs from that time of day" {
  set_time_limit(120s)
  tab = flying_on(across_the_sound())
  tab.press("down")
  wait(2500ms)
  give_up(tab)
  expect text_of(tab, ".eyebrow") == "The Narrows · day 100"
  expect text_of(tab, "#moment") == "9:30 · 96 m" and tab.value("Time") == "570"
  wait(3s)
  expect text_of(tab, "#moment") == "9:40 · 82 m" and tab.value("Time") == "580"
  tab.click("Play replay")
  expect text_of(tab, "#moment") == "9:30 · 96 m"
}

// Which of a row of pixels glow orange.
fn warm_spots(tab: BrowserTab) -> List<Bool> {
  List.filled_by(20, i => {
    color = tab.color_at(css("#sky"), 400.0 + F64(i) * 44.0, 440.0)
    color.r > color.g + 15
  })
}

test "the air glows in the replay and not before, and a drag turns the view of it" {
  set_time_limit(120s)
  tab = single_crossing()
  wait(500ms)
  expect not warm_spots(tab).has(true)
  give_up(tab)
  wait(4500ms)
  before = warm_spots(tab)
  expect before.has(true)
  tab.point_at(css("#sky"), 600.0, 300.0)
  tab.pointer_down()
  tab.point_at(css("#sky"), 800.0, 300.0)
  tab.pointer_up()
  wait(1s)
  expect warm_spots(tab) != before
}

test "the keyboard can turn the view of the air, and zoom it" {
  set_time_limit(120s)
  tab = single_crossing()
  give_up(tab)
  wait(4500ms)
  tab.press("shift+tab")
  before = warm_spots(tab)
  for (key, opposite) in [("left", "right"), ("-", "+")] {
    tab.press(key)
    wait(1s)
    expect warm_spots(tab) != before
    tab.press(opposite)
    wait(1s)
    expect warm_spots(tab) == before
  }
}

test "the replay draws each column where the wind has carried its head" {
  set_time_limit(120s)
  tab = single_crossing(:narrows)
  give_up(tab)
  wait(5s)

  air = Sky(:narrows, 1).air
  strong = air.all_columns().filter(column => column.strength_at(column.top * 0.7, 0.0) > 4.5)
  expect strong.size >= 3
  for column in strong {
    height = column.top * 0.7
    expect core_glows(tab, column.core_at(height, air.wind), height)
  }
}

test "a column shows only in the part of the replay for which it was there" {
  set_time_limit(5m)
  tab = single_crossing(:narrows)
  wait(30s)
  give_up(tab)
  wait(2s)
  air = Sky(:narrows, 1).air
  latecomer = air.all_columns().first_where(
    column => column.strength_at(70.0, 0.0) == 0.0 and column.strength_at(70.0, 120.0) > 4.5
  ) else panic("no column grew meanwhile")

  for (time, is_there) in [("120", true), ("0", false)] {
    tab.type("Time", time)
    wait(2s)
    expect core_glows(tab, latecomer.core_at(70.0, air.wind), 70.0) == is_there
  }
}

// This is for a replay of the Narrows in which the hawk is on its first roost.
fn core_glows(tab: BrowserTab, spot: Vector, height: F64) -> Bool {
  shot = Shot { spot: Vector {}, height: 126.0, distance: 1250.0, heading: 0.0708 }
  lens = Camera(shot, Screen { width: 1280.0, height: 800.0 })
  core = lens.see(spot, height) else panic("it's behind the camera")

  // A hawk may be drawn over the very middle, so this looks 25 m to each side too.
  colors =
    [-25.0, 0.0, 25.0].map(aside => tab.color_at(css("#sky"), core.x + aside * core.scale, core.y))
  colors.any(color => color.r > color.g + 15)
}

test "a migration's replay and report have a late column downwind, and not where it would have been" {
  set_time_limit(120s)
  tab = flying_on(across_after([:across], time: 52m))
  tab.resize(1280, 800)
  give_up(tab)
  wait(5s)

  // On day 100, the Skerry has a column at (-583, 603) that starts at 49:32, so it's 443 m
  // downwind. At the hawk's 96 m, that takes its core from (-537, 576) to (-154, 352). The hawk is
  // at (0, 200).
  expect text_of(tab, ".report li") == "52:00 Flew past a core, 217 m away"
  shot = Shot { spot: Vector { y: 200.0 }, height: 57.6, distance: 1250.0, heading: 0.5292 }
  lens = Camera(shot, Screen { width: 1280.0, height: 800.0 })
  for (x, y, is_there) in [(-154.0, 352.0, true), (-537.0, 576.0, false)] {
    core = lens.see(Vector { x, y }, 96.0) else panic("it's behind the camera")
    color = tab.color_at(css("#sky"), core.x, core.y)

    // It's too weak to glow as a morning's column does, but the fields' red is only about 45.
    expect (color.r > 75) == is_there
  }
}
