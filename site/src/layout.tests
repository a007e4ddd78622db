// The panels, in every window from 320 by 450 up, and from 568 by 320 up.
import math { tau }
import test_tabs { BoundingBox, BrowserTab, becomes_true, css, wait }
import ./helpers {
  continued, flying_on, give_up, new_migration, next_morning, open_with, single_crossing,
}
import ./paint/camera { Camera, Dot, Screen, Shot }
import ./paint/overhead { place_overhead }
import ./rules/crossing { Crossing }
import ./rules/journal { Journal, Tally }
import ./rules/migration {
  Migration, across_after, across_the_sound, after, days_lost, roosted_on_the_island,
}
import ./rules/vector { Vector, along }

with test_tabs

// The smallest windows, some phones, and both sides of each size at which the layout changes.
fn screens() -> List<Screen> {
  var sizes: List<(Int, Int)> = [(360, 640), (740, 360), (360, 500), (320, 454), (375, 553)]
  for width in [320, 345, 390, 567, 568, 667, 700, 701, 820, 821, 1280] {
    for height in [320, 400, 401, 450, 500, 501, 600, 601, 630, 631, 730, 731, 844] {
      if width >= 568 or height >= 450 { sizes.push((width, height)) }
    }
  }

  sizes.map(((width, height)) => Screen { width: F64(width), height: F64(height) })
}

fn screens_that_fail(tab: BrowserTab, is_right: fn(Screen) -> Bool) -> List<Screen> {
  screens().filter(screen => {
    tab.resize(screen.width.to_int_clamped(), screen.height.to_int_clamped())
    not is_right(screen)
  })
}

fn is_inside(box: BoundingBox, outer: BoundingBox) -> Bool {
  0.0 <= box.x - outer.x <= outer.width - box.width
    and 0.0 <= box.y - outer.y <= outer.height - box.height
}

fn are_apart(boxes: [BoundingBox], screen: Screen) -> Bool {
  whole = BoundingBox { x: 0.0, y: 0.0, width: screen.width, height: screen.height }
  boxes.all(box => is_inside(box, whole) and boxes.count(other => other.overlaps(box)) == 1)
}

// Whether these parts all show without scrolling the panel.
fn shows_parts(tab: BrowserTab, panel: Str, parts: Str) -> Bool {
  boxes = tab.bounding_boxes(css("{panel}, {panel} :is({parts})"))
  boxes.all(box => is_inside(box, boxes[0])) and not tab.overflows_horizontally(css(panel))
}

fn square_round(at: Dot, reach: F64) -> BoundingBox {
  BoundingBox { x: at.x - reach, y: at.y - reach, width: reach * 2.0, height: reach * 2.0 }
}

// The camera trails the hawk, by up to eight of its seconds over open water. These are the places
// where that can put it, on any heading, gliding or flapping.
fn places_of_hawk(screen: Screen) -> List<BoundingBox> {
  lens = Camera(Shot { spot: Vector {}, height: 0.0, distance: 520.0 }, screen)
  var places = List<BoundingBox>()
  for crossing in Crossing.all {
    for i in 0..24 {
      velocity = along(tau * F64(i) / 24.0) * 14.0 + crossing.wind()
      for (seconds, climb) in [(0.0, 0.0), (4.0, -1.4), (8.0, -1.4), (8.0, 3.6)] {
        at = lens.see(velocity * seconds, climb * seconds) else panic("it's behind the camera")
        places.push(square_round(at, max(21.6 * at.scale, 17.0)))
      }
    }
  }

  places
}

test "in flight, the panels keep clear of each other, the view from above and the hawk" {
  set_time_limit(5m)
  tab = if each(false, true) { new_migration(date: 3) } else { single_crossing(date: 3) }

  // This is tried at the roost, and with the longest advice that there is.
  if each(false, true) {
    tab.press("space")
    wait(9s)
    tab.key_down("left")
    tab.key_down("down")
    expect becomes_true(10s, () => tab.has_text(css(".coach"), "You’re half in it"))
    tab.press("p")
  }

  expect screens_that_fail_in_flight(tab) == []
}

test "so they do for a hawk that's waiting to fly on, and one that's advised to roost" {
  set_time_limit(5m)
  (height, time, advice): (F64, Duration, Text?) = each(
    (50.0, 570s, none),
    (50.0, 570s, some("You’re low")),
    (800.0, 55m, some("Night will fall")),
  )
  tab = flying_on(across_the_sound(day: 2, time: time, height: height))
  if advice is some(gist) {
    tab.press("down")
    expect becomes_true(1s, () => tab.has_text(css(".coach"), "ends the day"))
    expect tab.has_text(css(".coach"), gist)
    tab.press("p")
  }

  expect screens_that_fail_in_flight(tab) == []
}

fn screens_that_fail_in_flight(tab: BrowserTab) -> List<Screen> {
  screens_that_fail(tab, screen => {
    panels = tab.bounding_boxes(css(".hud > *"))

    // The landfall's mark can overhang the rim by 10 pixels.
    (middle, radius) = place_overhead(screen)
    are_apart(panels + [square_round(middle, radius + 10.0)], screen)
      and places_of_hawk(screen).all(hawk => not panels.any(panel => panel.overlaps(hawk)))
      and tab.bounding_box(css(".coach")).width >= 250.0
      and shows_parts(tab, ".heights", "dt, dd")
      and (tab.count(css(".daylight")) == 0 or shows_parts(tab, ".daylight", "p, dt, dd"))
  })
}

test "a hawk that outruns the camera shows in front of the view from above" {
  set_time_limit(5m)
  tab = single_crossing(:narrows, date: 3)
  tab.resize(450, 450)
  for _ in 0..12 { tab.press("space") }

  // It flies out to sea, where the clock is quicker, and turns back downwind.
  wait(55s)
  tab.key_down("left")
  tab.key_down("down")
  wait(1s)
  tab.key_up("left")
  wait(2500ms)

  // Nothing else is brown on this arc, which is just inside the rim.
  (middle, radius) = place_overhead(Screen { width: 450.0, height: 450.0 })
  arc = List.filled_by(20, i => along(0.6 + F64(i) * 0.03) * (radius - 6.0))
  colors = arc.map(it => tab.color_at(css("#sky"), middle.x + it.x, middle.y - it.y))
  expect colors.any(color => color.r > color.g + 30)
}

test "in the replay, the panels keep clear of each other, and a long report shows its buttons" {
  set_time_limit(5m)
  tab = single_crossing()
  if each(false, true) {
    tab.resize(320, 450)
    for _ in 0..12 { tab.press("space") }
    wait(50s)
  }

  give_up(tab)
  expect tab.count(css(".report li")) is 0 | 5..=20
  failing = screens_that_fail(tab, screen => {
    are_apart(tab.bounding_boxes(css("section")), screen)
      and shows_parts(tab, ".report", "h1, dl, footer button")
      and shows_parts(tab, ".timeline", "button")
  })

  expect failing == []
}

test "a migration's report shows its figures, its map and its buttons" {
  set_time_limit(5m)
  (migration, choice): (Migration, Text?) = each(
    (after([:across]), none),
    (across_after([:across, :roosted], time: 55m), none),
    (after([:across, :roosted]), some("Next morning")),
    (after(days_lost(4)), some("Next morning")),
  )
  tab = continued(migration)
  if choice is some(button) {
    tab.click(button)
    give_up(tab)
  }

  failing = screens_that_fail(tab, screen => {
    are_apart(tab.bounding_boxes(css("section")), screen)
      and shows_parts(tab, ".report", "h1, footer button")
      and shows_parts(tab, ".story", "#remaining, .route")
  })

  expect failing == []
}

test "with every best listed, the title's buttons can be scrolled to" {
  set_time_limit(120s)
  tab = open_with(Journal {
    migration: after([:roosted]),
    best: Tally { days: 5, flaps: 60, seconds: 18000 },
  })

  best = `{"flaps":12,"seconds":3000}`
  tab.store(:local, "logbook", `{"bests":{"sound":B,"narrows":B,"skerry":B}}`.replace("B", best))
  expect becomes_true(1s, () => tab.count(css(".best")) == 4)
  for (width, height) in [(320, 450), (568, 320)] {
    tab.resize(width, height)
    for button in [css("#sound"), css("#migration"), "Continue", "Begin"] {
      tab.focus(button)
      expect is_inside(tab.bounding_box(button), tab.bounding_box(css(".title")))
    }
  }
}

test "the title fits" {
  set_time_limit(5m)
  tab = open_with(Journal { migration: each(none, some(after([:across, :roosted]))) })
  failing = screens_that_fail(tab, screen => {
    are_apart(tab.bounding_boxes(css(".title > *")), screen)
      and shows_parts(tab, ".title", "button")
  })

  expect failing == []
}

test "the pause dialog fits" {
  set_time_limit(5m)

  // Its warning is longest on the island.
  tab = if each(false, true) { next_morning(roosted_on_the_island()) } else { single_crossing() }
  tab.press("p")
  wait(1s)
  failing = screens_that_fail(tab, screen => {
    are_apart(tab.bounding_boxes(css("dialog")), screen)
      and shows_parts(tab, "dialog", "h2, button")
  })

  expect failing == []
}
