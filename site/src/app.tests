import test_tabs { BrowserTab, becomes_true, css, open_tab, wait }
import ./helpers { give_up, single_crossing, text_of }
import ./rules/crossing { Crossing }

with test_tabs

test "the first screen has sky, sea and land" {
  set_time_limit(120s)
  tab = open_tab("/")
  wait(100ms)
  sky = tab.color_at(css("#sky"), 900.0, 5.0)
  sea = tab.color_at(css("#sky"), 1100.0, 290.0)
  land = tab.color_at(css("#sky"), 900.0, 700.0)
  expect sky.b > sky.g and sea.b > sea.g and land.g > land.b
}

const flap_button = css(".flap")

test "the hawk waits at its roost, and the panel says what the crossing will take" {
  set_time_limit(120s)
  tab = single_crossing()
  wait(1s)

  // It's 6 km at 14.9 m/s over the ground, sinking at 1.4 m/s.
  expect tab.texts(css(".heights dd")) == ["210 m", "At roost", "6.0 km", "564 m"]
  expect text_of(tab, "#flaps") == "Flap · 12 left"

  // The gauge reaches 800 m.
  [gauge, level, mark] = tab.bounding_boxes(css(".gauge, .gauge div")) else panic("no gauge")
  expect (level.height / gauge.height * 800.0).is_near(210.0, 5.0)
  expect (800.0 - (mark.y + mark.height - gauge.y) / gauge.height * 800.0).is_near(564.0, 5.0)
}

test "on the Narrows, the panel says that it measures to the lighthouse" {
  set_time_limit(120s)
  tab = single_crossing(:narrows)
  expect text_of(tab, "dt:has(+ #distance), #distance") == "Lighthouse | 7.0 km"
}

test "on the Skerry, the panel measures to the island" {
  set_time_limit(120s)
  tab = single_crossing(:skerry)

  // It's 5.88 km at 12.88 m/s over the ground.
  expect tab.texts(css(".heights dd")) == ["210 m", "At roost", "5.9 km", "639 m"]
  expect text_of(tab, "dt:has(+ #distance)") == "The island"
}

test "Space spends one flap, however long it's held" {
  set_time_limit(120s)
  tab = single_crossing()
  tab.key_down("space")
  tab.key_repeat("space")
  tab.key_repeat("space")
  tab.key_up("space")
  wait(1s)
  expect text_of(tab, "#flaps") == "Flap · 11 left" and tab.count(css(".spent")) == 1
  expect text_of(tab, "#climb") == "▼ 1.4 m/s"
}

test "the button spends one flap, by mouse, finger, Enter or Space" {
  set_time_limit(120s)
  tab = single_crossing()
  tab.click(flap_button)
  tab.tap(flap_button)
  tab.press_in(flap_button, "enter")
  tab.press_in(flap_button, "space")
  wait(500ms)
  expect text_of(tab, "#flaps") == "Flap · 8 left"
}

test "an arrow banks, Down tightens the turn, and letting go levels out" {
  set_time_limit(120s)
  tab = single_crossing()
  tab.press("space")
  wait(3s)
  tab.key_down("right")
  wait(750ms)
  expect text_of(tab, "#climb") == "▼ 1.6 m/s"
  tab.key_down("down")
  wait(500ms)
  expect text_of(tab, "#climb") == "▼ 2.2 m/s"
  tab.key_up("right")
  wait(750ms)
  expect text_of(tab, "#climb") == "▼ 1.4 m/s"
}

test "one finger banks while another flaps, and an interrupted touch levels out" {
  set_time_limit(120s)
  tab = single_crossing()
  tab.press("space")
  wait(3s)
  tab.finger_down(css("#sky"), 1000.0, 400.0)
  tab.finger_down(flap_button, 20.0, 20.0, finger: 2)
  tab.finger_up(finger: 2)
  wait(1250ms)
  expect text_of(tab, "#climb") == "▼ 2.2 m/s" and text_of(tab, "#flaps") == "Flap · 10 left"
  tab.cancel_touch()
  wait(750ms)
  expect text_of(tab, "#climb") == "▼ 1.4 m/s"
}

test "a pause stops the hawk, and a key that's let go meanwhile doesn't stick" {
  set_time_limit(120s)
  tab = single_crossing()
  tab.press("space")
  wait(3s)
  tab.key_down("right")
  tab.press("escape")
  height = text_of(tab, "#height")
  tab.key_up("right")
  wait(2s)
  expect text_of(tab, "#height") == height
  tab.click("Fly on")
  tab.press("space")
  wait(1500ms)
  expect text_of(tab, "#climb") == "▼ 1.4 m/s" and text_of(tab, "#flaps") == "Flap · 10 left"
}

test "Escape leaves the flight paused, however long it's held" {
  set_time_limit(120s)
  tab = single_crossing()
  tab.key_down("escape")
  for _ in 0..4 { tab.key_repeat("escape") }
  tab.key_up("escape")
  expect tab.is_visible("Fly on")
}

test "a pause ends for a new press, and not for a key that was already down" {
  set_time_limit(120s)
  tab = single_crossing()
  for key in ["space", "enter", "escape"] {
    tab.key_down(key)
    tab.press("p")
    for _ in 0..4 { tab.key_repeat(key) }
    tab.key_up(key)
    expect tab.is_visible("Fly on")
    tab.press(key)
    expect not tab.is_visible("Fly on")
  }
}

test "leaving the tab pauses the flight" {
  set_time_limit(120s)
  tab = single_crossing()
  tab.hide()
  tab.show()
  expect tab.is_visible("Fly on")
}

test "another try starts from the roost, with nothing left over from the last" {
  set_time_limit(120s)
  tab = single_crossing()
  tab.press("space")
  wait(1s)
  tab.press("space")
  give_up(tab)
  expect text_of(tab, "h1") == "Flight given up"
  tab.click("Same sky again")
  wait(1s)
  expect text_of(tab, "#climb") == "At roost" and text_of(tab, "#flaps") == "Flap · 12 left"
}

test "from above, the roost falls behind, and to the left after a turn to the right" {
  set_time_limit(120s)
  tab = single_crossing()
  tab.press("space")
  uses_mouse = each(false, true)
  tab.point_at(css("#sky"), 790.0, 400.0)
  if uses_mouse { tab.pointer_down() } else { tab.key_down("right") }
  wait(2250ms)
  if uses_mouse { tab.pointer_up() } else { tab.key_up("right") }
  wait(3s)

  // A quarter turn and a short glide put the hawk about 260 m right of the roost and 90 m ahead.
  // The view is centered at (136, 664), with 3 m to the pixel. The trail begins at the roost's
  // middle, so this looks just behind that.
  expect tab.color_at(css("#sky"), 50.0, 700.0).r == 0x56
  expect tab.color_at(css("#sky"), 222.0, 700.0).r == 0x1c
}

// Whether the red band of the mark's lighthouse is near this place in the window.
fn is_marked(tab: BrowserTab, x: F64, y: F64) -> Bool {
  [-2.0, 0.0, 2.0].any(aside => tab.color_at(css("#sky"), x + aside, y + 1.0).r == 0xc2)
}

test "from above, the landfall is marked at the top of the rim, and moves left as the hawk goes right" {
  set_time_limit(120s)
  (crossing, distance) = each((Crossing.narrows, 7000.0), (Crossing.skerry, 5880.0))
  tab = single_crossing(crossing)
  wait(250ms)
  expect is_marked(tab, 136.0, 544.0)
  tab.press("space")
  tab.key_down("right")
  wait(2250ms)
  tab.key_up("right")
  wait(7s)

  // That's about 480 m to the right, give or take the wind.
  expect is_marked(tab, 136.0 - 120.0 * 480.0 / distance, 544.0)
    and not is_marked(tab, 136.0, 544.0)
}

test "the advice moves on once the hawk is in the air" {
  set_time_limit(120s)
  tab = single_crossing()
  expect tab.has_text(css(".coach"), "flap to take off")
  tab.press("space")
  wait(500ms)
  expect tab.has_text(css(".coach"), "Glide to hawks with gold trails")
}

test "with no flaps left, the page says to turn back, and then that it's too late" {
  set_time_limit(5m)
  tab = single_crossing()
  tab.resize(360, 500)
  for _ in 0..12 { tab.press("space") }
  expect becomes_true(60s, () => text_of(tab, "#height") == "149 m")
  expect text_of(tab, ".coach") == "You’re too low for this glide. Turn back."
  expect becomes_true(30s, () => text_of(tab, "#height") == "44 m")
  expect text_of(tab, ".coach") == "You’re too low. Land is out of reach."
}

test "a new day is another day, and a flight that's given up sets no best" {
  set_time_limit(120s)
  tab = single_crossing(:narrows)
  give_up(tab)
  expect text_of(tab, ".eyebrow") == "The Narrows · day 1"
  tab.click("New day")
  give_up(tab)
  expect text_of(tab, ".eyebrow") != "The Narrows · day 1"
  tab.click("Crossings")
  expect tab.is_visible("Begin") and tab.count(css(".best")) == 0
}

test "M mutes the sound, and that's remembered" {
  set_time_limit(120s)
  tab = single_crossing()
  expect tab.is_visible("Mute")
  tab.press("m")
  tab.reload()
  tab.click("Begin")
  expect tab.is_visible("Unmute")
}

test "random clicks and keys break nothing" {
  set_time_limit(5m)
  single_crossing().run_random_steps(30)
}
