import math { tau }
import ./blend { mix }
import ./flight { Flight }
import ./hawk { Reserve, fastest_turn }
import ./sky { Sky }
import ./vector { Vector, turn_between }

const sample = Column {
  source: Vector { y: 1000.0 },
  radius: 100.0,
  strength: 5.0,
  top: 800.0,
  start: -300.0,
  life: 900.0,
}

fn one_column() -> Air {
  var air = Air.still(:sound)
  _ = air.add(sample)
  air
}

// A flight in which the player, and one other hawk, have the poses given. The player's heading
// follows its bank, and the height from its flaps comes evenly.
fn flown(pose_at: fn(F64) -> Pose, flaps: Int = 0, seconds: Int = 40) -> Recording {
  var frames = List<Frame>(), heading = 0.0
  for i in 0..=seconds {
    pose = pose_at(F64(i))
    heading += pose.bank * fastest_turn
    frames.push(Frame {
      time: F64(i),
      player: Pose { ..pose, heading },
      status: :flying,
      flapped_height: F64(flaps) * 15.0 * F64(i) / F64(seconds),
      flock: [pose],
    })
  }

  var whole = Recording(frames[0])
  for frame in frames[1..] { whole.add(frame) }
  whole
}

fn circling(aside: F64, height: F64) -> Pose {
  Pose { spot: sample.core_at(height, one_column().wind) + Vector { x: aside }, height, bank: 1.0 }
}

fn story(flight: Recording) -> List<Text> {
  highlights(flight, one_column()).map(highlight => "{highlight.time}: {highlight.event.words()}")
}

test "a climb is measured against the core, and flaps don't count toward it" {
  expect story(flown(time => circling(0.0, 100.0 + time * 2.0)))
    == ["0: Climbed 80 m, on 100% of the core’s lift"]

  // Halfway to the edge, the lift is 9/16 of the core's.
  halfway = flown(time => circling(sample.radius_at(time * 2.0) / 2.0, time * 2.0), flaps: 2)
  expect story(halfway) == ["0: Climbed 50 m, on 56% of the core’s lift"]
}

test "a spell that gains under 15 m from the air barely held height" {
  flaps = each(0, 2)
  (gain, words) = each(
    (0.5, "Circled in vain, 0 m from a core"),
    (1.0, "Barely held height"),
    (4.0, "Barely held height"),
    (14.75, "Barely held height"),
    (15.0, "Climbed 15 m, on 100% of the core’s lift"),
    (16.0, "Climbed 16 m, on 100% of the core’s lift"),
  )
  rise = gain + F64(flaps) * 15.0
  expect story(flown(time => circling(0.0, 100.0 + rise * time / 40.0), flaps: flaps))
    == ["0: {words}"]
}

// A real flight of 80 seconds, which glides to the nearest good column and circles there. It flaps
// at the ticks given, and also returns the hawk's pose after each tick.
fn real_climb(flap_ticks: [Int]) -> (List<Highlight>, List<Pose>) {
  air = Sky(:sound, 1).air
  good = air.all_columns().filter(it => it.strength_at(170.0, 60.0) > 4.5)
  column = good.min_by(it => it.source.length()) else panic("the day has no lift")
  var flight = Flight(:sound, 1), poses = List<Pose>(), has_arrived = false
  for at in 0..400 {
    pose = flight.player().pose
    to_core = column.core_at(pose.height, air.wind) - pose.spot
    if to_core.length() < 30.0 { has_arrived = true }
    gentle_turn = turn_between(pose.heading, to_core.heading()).clamp(-0.3, 0.3)
    if at == 0 or flap_ticks.has(at) { flight.flap() }
    flight.advance(0.05, if has_arrived { -1.0 } else { gentle_turn })
    poses.push(flight.player().pose)
  }

  (highlights(flight.recording, air), poses)
}

test "flaps that are still to be beaten take nothing from a climb" {
  (told, _) = real_climb(List.filled_by(11, i => 385 + i))
  expect told.map(highlight => highlight.event.words()).any(words => words.starts_with("Climbed"))
}

test "a climb is the height that the air gave, whenever the hawk flapped" {
  set_time_limit(120s)
  (first, count) = (each(20, 150, 210, 300, 390), each(1, 6, 11))
  (told, poses) = real_climb(List.filled_by(count, i => first + i))
  [circled] = told else panic("it circles once")

  // Beating wings add 5 m/s, and a tick is a fifth of a second.
  since = poses[(circled.time * 5.0).round().to_int_clamped()..]
  rises = since.map(pose => (pose.climb - (if pose.is_flapping() { 5.0 } else { 0.0 })) / 5.0)

  // The climb ends at its top, and every fourth tick is recorded.
  from_air = List.filled_by(rises.size / 4 + 1, i => rises[..i * 4].sum()).sorted().reversed()[0]
  expect circled.event is :climbed(gain, _) and gain.is_near(from_air, 0.01)
}

// The report of a real flight on the Sound. It takes off, and then holds `bank_at` each quarter of
// the player's seconds until it comes down.
fn report_of(date: Int, bank_at: fn(F64) -> F64) -> List<Highlight> {
  var flight = Flight(:sound, date), seconds = 0.0
  flight.flap()
  while flight.ending is none {
    flight.advance(0.25, bank_at(seconds))
    seconds += 0.25
  }

  highlights(flight.recording, flight.revealed_air() else panic("it has ended"))
}

fn gains(told: [Highlight]) -> List<F64> {
  told.filter_map(it => if it.event is :climbed(gain, _) { some(F64(gain)) } else { none })
}

fn speaks_of_circling(highlight: Highlight) -> Bool {
  highlight.event is :held_height | :circled_beside(_) | :circled_in_nothing
}

test "a climb from 27 m to 721 m is listed, though the hawk circles on until it comes down" {
  set_time_limit(120s)
  told = report_of(1, seconds => if seconds < 37.5 { 0.0 } else { 1.0 })
  expect gains(told) is [gain] and 685.0 <= gain <= 705.0
  expect not told.any(speaks_of_circling)
}

test "so are two climbs in one spell" {
  set_time_limit(120s)
  told = report_of(14, seconds => if seconds < 21.0 { 0.0 } else { 1.0 })

  // A ripple near 440 m comes to just about 15 m.
  expect gains(told).filter(gain => gain > 17.0) is [first, second]
    and 410.0 <= first <= 440.0
    and 570.0 <= second <= 595.0
  expect gains(told).size <= 3 and not told.any(speaks_of_circling)
}

// Right, left, left and right, each for half a second, with two seconds before each.
fn tapping(seconds: F64) -> F64 {
  if seconds % 2.5 < 2.0 {
    0.0
  } else {
    [0.5, -0.5, -0.5, 0.5][(seconds / 2.5).to_int_clamped() % 4]
  }
}

fn passes(told: [Highlight]) -> List<F64> {
  told.filter(it => it.event is :flew_past(_)).map(it => it.time)
}

test "correcting the course isn't circling, and keeps the cores that were flown past" {
  set_time_limit(120s)
  stops_at = each(0.0, 10.0, F64.infinity())
  told = report_of(1, seconds => if seconds < stops_at { tapping(seconds) } else { 0.0 })
  expect not told.any(speaks_of_circling) and gains(told).is_empty()
  expect passes(told).size == 4
  for i, time in [44.0, 72.0, 110.0, 153.0] { expect passes(told)[i].is_near(time, 4.0) }
}

// Its column is there at any height and time that a test needs.
fn endless_lift() -> Air {
  var air = Air.still(:sound)
  _ = air.add(Column { ..sample, top: 1e4, start: -1e4, life: 1e5 })
  air
}

// Each climb rises, dips by less than 50 m, rises to its top and then falls by 50 m or more. Each
// of those takes two circles.
test "every climb in a spell is listed, from its low point to its top" (
  drawn: [(u8, u8, u8, u8); 3],
  flaps: Reserve,
) {
  var heights: List<F64> = [2000.0], expected = List<(F64, F64)>()
  for i, (rise, dip, further, loss) in drawn {
    low = heights[heights.size - 1]
    ledge = low + 16.0 + F64(rise)
    top = ledge + F64(further)
    heights.extend([ledge, ledge - F64(min(dip % 50, rise)), top, top - 50.5 - F64(loss)])
    expected.push((F64(i) * 144.0, top - low))
  }

  flight = flown(time => {
    leg = min((time / 36.0).to_int_clamped(), 11)
    height = mix(heights[leg], heights[leg + 1], time / 36.0 - F64(leg))
    circling(0.0, height + F64(flaps) * 15.0 * time / 432.0)
  }, flaps: flaps, seconds: 432)

  told = highlights(flight, endless_lift()).filter(it => it.event is not :left_land(_, _))
  expect told.size == 3
  for i, (time, gain) in expected {
    expect told[i].time == time
      and told[i].event is :climbed(listed, _)
      and listed.is_near(gain, 0.01)
  }
}

test "a fall of 50 m ends a climb, and so does one to below its low point" {
  (first_top, dip, lines): (F64, F64, List<Text>) = each(
    (200.0, 151.0, ["0: Climbed 200 m"]),
    (200.0, 150.0, ["0: Climbed 100 m", "80: Climbed 150 m"]),
    (130.0, 90.0, ["0: Climbed 30 m", "80: Climbed 210 m"]),
    (114.0, 90.0, ["80: Climbed 210 m"]),
  )
  heights = [100.0, first_top, dip, 300.0, 300.0]
  flight = flown(time => {
    leg = (time / 40.0).to_int_clamped()
    circling(0.0, mix(heights[leg], heights[leg + 1], time / 40.0 - F64(leg)))
  }, seconds: 120)

  expect story(flight) == lines.map(line => "{line}, on 100% of the core’s lift")
}

test "a climb is listed even in a spell that's too brief for any other line" {
  expect story(flown(time => circling(0.0, 100.0 + time * 2.0), seconds: 12))
    == ["0: Climbed 24 m, on 100% of the core’s lift"]
  expect story(flown(time => circling(0.0, 100.0 + time), seconds: 12)) == []
}

test "a hawk that ends every circle lower hasn't climbed, however much it rises on one side" (
  is_tight: Bool,
  swing: u8,
  loss: u8,
  phase: u8,
  seconds: u8,
) {
  bank = if is_tight { -1.0 } else { 0.5 }
  flight = flown(time => {
    angle = time * bank.abs() * fastest_turn
    ripple = F64(swing % 30) * (angle + F64(phase)).sin()
    Pose { ..circling(0.0, 2000.0 + ripple - F64(1 + loss % 40) * angle / tau), bank }
  }, seconds: 36 + Int(seconds))

  expect gains(highlights(flight, endless_lift())).is_empty()
}

// The bank in each second of some turns to and fro, and of the straights between them. Each swing
// is one turn or two, is under half way round, and is undone by the next.
fn corrections(drawn: [(u8, u8, Bool)], side: F64) -> List<F64> {
  var banks = List<F64>()
  for (length, gap, is_split) in drawn {
    for bank in [side * 0.5, -side * 0.5] {
      turn = List.filled(1 + Int(length % 8), bank) + List.filled(1 + Int(gap % 10), 0.0)
      banks.extend(if is_split { turn + turn } else { turn })
    }
  }

  banks
}

// The hawk moves away from the core at a steady rate, so the line also tells of a spell's middle.
fn story_of_banks(banks: [F64]) -> List<Text> {
  story(
    flown(
      time => Pose { ..circling(100.0 + time / 2.0, 200.0), bank: banks[time.to_int_clamped()] },
      seconds: banks.size - 1,
    )
  )
}

test "turns to and fro make no spell, lengthen none, and hide no core" (
  before: [(u8, u8, Bool); 2],
  after: [(u8, u8, Bool); 2],
  sides: (Bool, Bool, Bool),
  circles: Bool,
) {
  side = [sides.0, sides.1, sides.2].map(is_right => if is_right { 1.0 } else { -1.0 })
  (first, last) = ([0.0] + corrections(before, side[0]), corrections(after, side[1]))
  middle = List.filled(40, if circles { side[2] } else { 0.0 }) + [0.0, 0.0]
  untouched = story_of_banks(List.filled(first.size, 0.0) + middle + List.filled(last.size, 0.0))
  expect untouched is [line]
    and line.contains(if circles { "Circled in vain" } else { "Flew past" })
  expect story_of_banks(first + middle + last) == untouched
}

test "turning is circling once it has gone half way round, with or without short straights" {
  // A second at this bank is 10 degrees.
  (side, straight) = (each(0.5, -0.5), each(0, 3, 10))
  (turns, is_circling) = each((17, false), (19, true))
  banks =
    List.filled_by(turns * (straight + 1), i => if i % (straight + 1) == 0 { side } else { 0.0 })
  expect story_of_banks([0.0] + banks + [0.0]).any(line => line.contains("Flew past"))
    != is_circling
}

test "circling beside a column is told from circling in nothing" {
  expect story(flown(time => circling(200.0, 200.0 - time)))
    == ["0: Circled in vain, 200 m from a core"]
  expect story(flown(time => circling(600.0, 200.0 - time)))
    == ["0: Circled with no good lift nearby"]
}

test "a stop at a roost ends a spell of circling" {
  frames = flown(time => circling(600.0, 200.0 - time)).frames
  var flight = Recording(frames[0])
  for frame in frames[1..] { flight.add(frame) }
  flight.add(Frame {
    ..frames[0],
    time: 41.0,
    status: :perched,
    player: Pose { spot: Vector {}, height: 210.0 },
  })

  for frame in frames { flight.add(Frame { ..frame, time: frame.time + 42.0 }) }
  expect story(flight)
    == ["0: Circled with no good lift nearby", "42: Circled with no good lift nearby"]
}

test "a column that was flown past is reported at the closest point" {
  straight = flown(time => Pose {
    spot: circling(150.0, 200.0).spot + Vector { y: (time - 25.0) * 14.0 },
    height: 200.0,
  })

  expect story(straight) == ["25: Flew past a core, 150 m away"]
}

test "leaving the land is reported with the height that the glide needed" {
  outward = flown(time => Pose { spot: Vector { y: 2661.0 + time * 14.0 }, height: 260.0 - time })

  // 3,199 m at 14.9 m/s, sinking at 1.4 m/s, takes 300.6 m.
  expect story(outward) == ["10: Left land at 250 m, needing 301 m"]
}

test "a hawk is mistaken only if it circles where there's no lift" {
  (pose, count) = each(
    (circling(600.0, 200.0), 1),
    (circling(0.0, 200.0), 0),
    (Pose { ..circling(600.0, 200.0), bank: 0.0 }, 0),
    (Pose { ..circling(600.0, 200.0), climb: 1.0 }, 0),
  )
  flight = flown(_ => pose)
  expect mistaken_hawks(flight, one_column(), flight.frame_at(30.0)).size == count
}

test "a hawk that's only turning as the replay opens isn't ringed as mistaken" {
  flight =
    flown(time => Pose { ..circling(600.0, 200.0), bank: if time < 2.0 { 0.8 } else { 0.0 } })
  expect mistaken_hawks(flight, one_column(), flight.frame_at(0.0)).is_empty()
}

test "a hawk is ringed once it's been seen to circle for ten seconds, however that began" {
  (began, is_newcomer) = (each(0.0, 4.0, 20.0), each(false, true))
  circler = circling(600.0, 200.0)
  earlier = if is_newcomer { circling(3000.0, 200.0) } else { Pose { ..circler, bank: 0.0 } }
  flight = flown(time => if time < began { earlier } else { circler })
  for now in flight.frames {
    expect mistaken_hawks(flight, one_column(), now).has(circler) == (now.time >= began + 10.0)
  }
}
