import ./vector { Vector }

test "a flight is the same at any frame rate" {
  var smooth = Flight(:sound, 1)
  smooth.flap()
  var jerky = copy smooth
  for _ in 0..601 { smooth.advance(1.0 / 120.0, 0.2) }
  for _ in 0..20 { jerky.advance(0.2504, 0.2) }
  expect smooth.player() == jerky.player() and smooth.ticks == 100
}

test "two flaps between ticks both count" {
  var flight = Flight(:sound, 1)
  flight.flap()
  flight.flap()
  flight.advance(1.0, 0.0)
  expect flight.frame().flaps_left == 10
}

test "a hawk that never circles comes down, and only then is the air revealed" {
  var flight = Flight(:sound, each(1..4))
  flight.flap()
  while flight.ending is none {
    expect flight.revealed_air() is none
    flight.advance(1.0, 0.0)
  }

  expect flight.ending is some(:grounded | :ditched) and flight.revealed_air() is not none
  expect flight.recording.frames.last()?.player.height == 0.0
}

test "night ends a flight, and nothing changes that ending" {
  set_time_limit(120s)
  var flight = Flight(:sound, 1)
  expect flight.darkness() == 0.0
  flight.advance(1000.0, 0.0)
  expect flight.darkness() == 1.0
  flight.abandon()
  expect flight.ending == some(:benighted) and flight.recording.duration() == 3600.0
}

test "time only hurries far from land and well above the sea" {
  (y, height, expected) =
    each((2000.0, 400.0, 4.0), (4400.0, 400.0, 8.8), (4400.0, 40.0, 4.0), (5900.0, 400.0, 4.0))
  expect pace(Pose { spot: Vector { y }, height }, :sound) == expected
}
