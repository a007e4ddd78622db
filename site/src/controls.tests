// Flapping, steering, pausing and muting.
import test_tabs { css, wait }
import ./helpers { single_crossing, text_of }

with test_tabs

const flap_button = css(".flap")

test "Space spends one flap, however long it's held" {
  set_time_limit(120s)
  tab = single_crossing()
  tab.key_down("space")
  tab.key_repeat("space")
  tab.key_repeat("space")
  tab.key_up("space")
  wait(1s)
  expect text_of(tab, "#flaps") == "Flap · 11 left" and tab.count(css(".spent")) == 1
  expect text_of(tab, "#climb") == "▼ 1.4 m/s"
}

test "the button spends one flap, by mouse, finger, Enter or Space" {
  set_time_limit(120s)
  tab = single_crossing()
  tab.click(flap_button)
  tab.tap(flap_button)
  tab.press_in(flap_button, "enter")
  tab.press_in(flap_button, "space")
  wait(500ms)
  expect text_of(tab, "#flaps") == "Flap · 8 left"
}

test "an arrow banks, Down tightens the turn, and letting go levels out" {
  set_time_limit(120s)
  tab = single_crossing()
  tab.press("space")
  wait(3s)
  tab.key_down("right")
  wait(750ms)
  expect text_of(tab, "#climb") == "▼ 1.6 m/s"
  tab.key_down("down")
  wait(500ms)
  expect text_of(tab, "#climb") == "▼ 2.2 m/s"
  tab.key_up("right")
  wait(750ms)
  expect text_of(tab, "#climb") == "▼ 1.4 m/s"
}

test "one finger banks while another flaps, and an interrupted touch levels out" {
  set_time_limit(120s)
  tab = single_crossing()
  tab.press("space")
  wait(3s)
  tab.finger_down(css("#sky"), 1000.0, 400.0)
  tab.finger_down(flap_button, 20.0, 20.0, finger: 2)
  tab.finger_up(finger: 2)
  wait(1250ms)
  expect text_of(tab, "#climb") == "▼ 2.2 m/s" and text_of(tab, "#flaps") == "Flap · 10 left"
  tab.cancel_touch()
  wait(750ms)
  expect text_of(tab, "#climb") == "▼ 1.4 m/s"
}

test "a pause stops the hawk, and a key that's let go meanwhile doesn't stick" {
  set_time_limit(120s)
  tab = single_crossing()
  tab.press("space")
  wait(3s)
  tab.key_down("right")
  tab.press("escape")
  height = text_of(tab, "#height")
  tab.key_up("right")
  wait(2s)
  expect text_of(tab, "#height") == height
  tab.click("Fly on")
  tab.press("space")
  wait(1500ms)
  expect text_of(tab, "#climb") == "▼ 1.4 m/s" and text_of(tab, "#flaps") == "Flap · 10 left"
}

test "Escape leaves the flight paused, however long it's held" {
  set_time_limit(120s)
  tab = single_crossing()
  tab.key_down("escape")
  for _ in 0..4 { tab.key_repeat("escape") }
  tab.key_up("escape")
  expect tab.is_visible("Fly on")
}

test "a pause ends for a new press, and not for a key that was already down" {
  set_time_limit(120s)
  tab = single_crossing()
  for key in ["space", "enter", "escape"] {
    tab.key_down(key)
    tab.press("p")
    for _ in 0..4 { tab.key_repeat(key) }
    tab.key_up(key)
    expect tab.is_visible("Fly on")
    tab.press(key)
    expect not tab.is_visible("Fly on")
  }
}

test "leaving the tab pauses the flight" {
  set_time_limit(120s)
  tab = single_crossing()
  tab.hide()
  tab.show()
  expect tab.is_visible("Fly on")
}

test "M mutes the sound, and that's remembered" {
  set_time_limit(120s)
  tab = single_crossing()
  expect tab.is_visible("Mute")
  tab.press("m")
  tab.reload()
  tab.click("Begin")
  expect tab.is_visible("Unmute")
}
