// What the panel and the view from above show.
import test_tabs { BrowserTab, css, wait }
import ./helpers { single_crossing, text_of }
import ./rules/crossing { Crossing }

with test_tabs

test "the hawk waits at its roost, and the panel says what the crossing will take" {
  set_time_limit(120s)
  tab = single_crossing()
  wait(1s)

  // It's 6 km at 14.9 m/s over the ground, sinking at 1.4 m/s.
  expect tab.texts(css(".heights dd")) == ["210 m", "At roost", "6.0 km", "564 m"]
  expect text_of(tab, "#flaps") == "Flap · 12 left"

  // The gauge reaches 800 m.
  [gauge, level, mark] = tab.bounding_boxes(css(".gauge, .gauge div")) else panic("no gauge")
  expect (level.height / gauge.height * 800.0).is_near(210.0, 5.0)
  expect (800.0 - (mark.y + mark.height - gauge.y) / gauge.height * 800.0).is_near(564.0, 5.0)
}

test "on the Narrows, the panel says that it measures to the lighthouse" {
  set_time_limit(120s)
  tab = single_crossing(:narrows)
  expect text_of(tab, "dt:has(+ #distance), #distance") == "Lighthouse | 7.0 km"
}

test "on the Skerry, the panel measures to the island" {
  set_time_limit(120s)
  tab = single_crossing(:skerry)

  // It's 5.88 km at 12.88 m/s over the ground.
  expect tab.texts(css(".heights dd")) == ["210 m", "At roost", "5.9 km", "639 m"]
  expect text_of(tab, "dt:has(+ #distance)") == "The island"
}

test "from above, the roost falls behind, and to the left after a turn to the right" {
  set_time_limit(120s)
  tab = single_crossing()
  tab.press("space")
  uses_mouse = each(false, true)
  tab.point_at(css("#sky"), 790.0, 400.0)
  if uses_mouse { tab.pointer_down() } else { tab.key_down("right") }
  wait(2250ms)
  if uses_mouse { tab.pointer_up() } else { tab.key_up("right") }
  wait(3s)

  // A quarter turn and a short glide put the hawk about 260 m right of the roost and 90 m ahead.
  // The view is centered at (136, 664), with 3 m to the pixel. The trail begins at the roost's
  // middle, so this looks just behind that.
  expect tab.color_at(css("#sky"), 50.0, 700.0).r == 0x56
  expect tab.color_at(css("#sky"), 222.0, 700.0).r == 0x1c
}

// Whether the red band of the mark's lighthouse is near this place in the window.
fn is_marked(tab: BrowserTab, x: F64, y: F64) -> Bool {
  [-2.0, 0.0, 2.0].any(aside => tab.color_at(css("#sky"), x + aside, y + 1.0).r == 0xc2)
}

test "from above, the landfall is marked at the top of the rim, and moves left as the hawk goes right" {
  set_time_limit(120s)
  (crossing, distance) = each((Crossing.narrows, 7000.0), (Crossing.skerry, 5880.0))
  tab = single_crossing(crossing)
  wait(250ms)
  expect is_marked(tab, 136.0, 544.0)
  tab.press("space")
  tab.key_down("right")
  wait(2250ms)
  tab.key_up("right")
  wait(7s)

  // That's about 480 m to the right, give or take the wind.
  expect is_marked(tab, 136.0 - 120.0 * 480.0 / distance, 544.0)
    and not is_marked(tab, 136.0, 544.0)
}
