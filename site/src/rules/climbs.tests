import ./air { Air, Column }
import ./flight { Flight }
import ./hawk { Pose, Reserve, fastest_turn }
import ./hindsight {
  Highlight, circler, flown, gains, highlights, report_of, sample, speaks_of_circling, story,
}
import ./sky { Sky }
import ./vector { turn_between }

test "a spell that gains under 15 m from the air barely held height" {
  flaps = each(0, 2)
  (gain, words) = each(
    (0.5, "Circled in vain, 0 m from a core"),
    (1.0, "Barely held height"),
    (4.0, "Barely held height"),
    (14.75, "Barely held height"),
    (15.0, "Climbed 15 m, on 100% of the core’s lift"),
    (16.0, "Climbed 16 m, on 100% of the core’s lift"),
  )
  rise = gain + F64(flaps) * 15.0
  expect story(flown(time => circler(0.0, 100.0 + rise * time / 40.0), flaps: flaps))
    == ["0: {words}"]
}

// A real flight of 80 seconds, which glides to the nearest good column and circles there. It flaps
// at the ticks given, and also returns the hawk's pose after each tick.
fn real_climb(flap_ticks: [Int]) -> (List<Highlight>, List<Pose>) {
  air = Sky(:sound, 1).air
  good = air.all_columns().filter(it => it.strength_at(170.0, 60.0) > 4.5)
  column = good.min_by(it => it.source.length()) else panic("the day has no lift")
  var flight = Flight(:sound, 1), poses = List<Pose>(), has_arrived = false
  for at in 0..400 {
    pose = flight.player().pose
    to_core = column.core_at(pose.height, air.wind) - pose.spot
    if to_core.length() < 30.0 { has_arrived = true }
    gentle_turn = turn_between(pose.heading, to_core.heading()).clamp(-0.3, 0.3)
    if at == 0 or flap_ticks.has(at) { flight.flap() }
    flight.advance(0.05, if has_arrived { -1.0 } else { gentle_turn })
    poses.push(flight.player().pose)
  }

  (highlights(flight.recording, air), poses)
}

test "flaps that are still to be beaten take nothing from a climb" {
  (told, _) = real_climb(List.filled_by(11, i => 385 + i))
  expect told.map(highlight => highlight.event.words()).any(words => words.starts_with("Climbed"))
}

test "a climb is the height that the air gave, whenever the hawk flapped" {
  set_time_limit(120s)
  (first, count) = (each(20, 150, 210, 300, 390), each(1, 6, 11))
  (told, poses) = real_climb(List.filled_by(count, i => first + i))
  [circled] = told else panic("it circles once")

  // Beating wings add 5 m/s, and a tick is a fifth of a second.
  since = poses[(circled.time * 5.0).round().to_int_clamped()..]
  rises = since.map(pose => (pose.climb - (if pose.is_flapping() { 5.0 } else { 0.0 })) / 5.0)

  // The climb ends at its top, and every fourth tick is recorded.
  from_air = List.filled_by(rises.size / 4 + 1, i => rises[..i * 4].sum()).sorted().reversed()[0]
  expect circled.event is :climbed(gain, _) and gain.is_near(from_air, 0.01)
}

test "a climb from 27 m to 721 m is listed, though the hawk circles on until it comes down" {
  set_time_limit(120s)
  told = report_of(1, seconds => if seconds < 37.5 { 0.0 } else { 1.0 })
  expect gains(told) is [gain] and 685.0 <= gain <= 705.0
  expect not told.any(speaks_of_circling)
}

test "so are two climbs in one spell" {
  set_time_limit(120s)
  told = report_of(14, seconds => if seconds < 21.0 { 0.0 } else { 1.0 })

  // A ripple near 440 m comes to just about 15 m.
  expect gains(told).filter(gain => gain > 17.0) is [first, second]
    and 410.0 <= first <= 440.0
    and 570.0 <= second <= 595.0
  expect gains(told).size <= 3 and not told.any(speaks_of_circling)
}

// Its column is there at any height and time that a test needs.
fn endless_lift() -> Air {
  var air = Air.still(:sound)
  _ = air.add(Column { ..sample, top: 1e4, start: -1e4, life: 1e5 })
  air
}

// Each climb rises, dips by less than 50 m, rises to its top and then falls by 50 m or more. Each
// of those takes two circles.
test "every climb in a spell is listed, from its low point to its top" (
  drawn: [(u8, u8, u8, u8); 3],
  flaps: Reserve,
) {
  var heights: List<F64> = [2000.0], expected = List<(F64, F64)>()
  for i, (rise, dip, further, loss) in drawn {
    low = heights[heights.size - 1]
    ledge = low + 16.0 + F64(rise)
    top = ledge + F64(further)
    heights.extend([ledge, ledge - F64(min(dip % 50, rise)), top, top - 50.5 - F64(loss)])
    expected.push((F64(i) * 144.0, top - low))
  }

  flight = flown(time => {
    leg = min((time / 36.0).to_int_clamped(), 11)
    height = mix(heights[leg], heights[leg + 1], time / 36.0 - F64(leg))
    circler(0.0, height + F64(flaps) * 15.0 * time / 432.0)
  }, flaps: flaps, seconds: 432)

  told = highlights(flight, endless_lift()).filter(it => it.event is not :left_land(_, _))
  expect told.size == 3
  for i, (time, gain) in expected {
    expect told[i].time == time
      and told[i].event is :climbed(listed, _)
      and listed.is_near(gain, 0.01)
  }
}

test "a fall of 50 m ends a climb, and so does one to below its low point" {
  (first_top, dip, lines): (F64, F64, List<Text>) = each(
    (200.0, 151.0, ["0: Climbed 200 m"]),
    (200.0, 150.0, ["0: Climbed 100 m", "80: Climbed 150 m"]),
    (130.0, 90.0, ["0: Climbed 30 m", "80: Climbed 210 m"]),
    (114.0, 90.0, ["80: Climbed 210 m"]),
  )
  heights = [100.0, first_top, dip, 300.0, 300.0]
  flight = flown(time => {
    leg = (time / 40.0).to_int_clamped()
    circler(0.0, mix(heights[leg], heights[leg + 1], time / 40.0 - F64(leg)))
  }, seconds: 120)

  expect story(flight) == lines.map(line => "{line}, on 100% of the core’s lift")
}

test "a climb is listed even in a spell that's too brief for any other line" {
  expect story(flown(time => circler(0.0, 100.0 + time * 2.0), seconds: 12))
    == ["0: Climbed 24 m, on 100% of the core’s lift"]
  expect story(flown(time => circler(0.0, 100.0 + time), seconds: 12)) == []
}

test "a hawk that ends every circle lower hasn't climbed, however much it rises on one side" (
  is_tight: Bool,
  swing: u8,
  loss: u8,
  phase: u8,
  seconds: u8,
) {
  bank = if is_tight { -1.0 } else { 0.5 }
  flight = flown(time => {
    angle = time * bank.abs() * fastest_turn
    ripple = F64(swing % 30) * (angle + F64(phase)).sin()
    Pose { ..circler(0.0, 2000.0 + ripple - F64(1 + loss % 40) * angle / tau), bank }
  }, seconds: 36 + Int(seconds))

  expect gains(highlights(flight, endless_lift())).is_empty()
}
