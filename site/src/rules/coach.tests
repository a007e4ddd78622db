import math { pi, tau }
import random
import ./blend { pick }
import ./crossing { Ground, near_shore }
import ./flight { Flight }
import ./hawk { Command, Reserve, hawk_with }
import ./vector { Vector, turn_between }

// The advice at the end of a trail with 20 seconds of each climb, newest first.
fn advice_at(y: F64, height: F64, bank: F64, climbs: [F64]) -> Advice {
  trail = List.filled_by(climbs.size, i => Pose {
    spot: Vector { y },
    height: height - climbs[..i].sum() * 20.0,
    bank,
    climb: climbs[i],
  })

  advise(Hawk.arriving(trail[0]), trail, :sound)
}

expect advice_at(500.0, 200.0, 0.0, [-1.4, -1.4]) == :search
expect advice_at(500.0, 200.0, 0.0, [1.0, -1.4]) == :turn
expect advice_at(500.0, 200.0, 0.5, [1.0, 1.0]) == :tighten
expect advice_at(500.0, 200.0, -1.0, [1.0, 1.0]) == :stay
expect advice_at(500.0, 200.0, 1.0, [1.0, -1.0]) == :recenter
expect advice_at(500.0, 200.0, 1.0, [-2.2, -2.2]) == :leave
expect advice_at(500.0, 400.0, 1.0, [0.3, -0.3, 0.3]) == :leave
expect advice_at(500.0, 50.0, 0.0, [-1.4]) == :low
expect advice_at(500.0, 600.0, 1.0, [2.0]) == :set_out

// From here it's 2 km, which takes 188 m.
expect advice_at(4000.0, 190.0, 0.0, [-1.4]) == :glide
expect advice_at(4000.0, 185.0, 0.0, [-1.4]) == :short

test "a hawk that arrives beside the island is told to find lift, and not to turn back" {
  pose = Pose { spot: Vector { x: 500.0, y: 5950.0 }, height: 150.0, climb: -1.4 }
  expect advise(Hawk.arriving(pose), [pose], :skerry) == :search
}

test "a hawk that the wind has carried wide of the lighthouse isn't told to turn back" {
  var hawk = Hawk.arriving(Pose { spot: Vector { y: 2810.0 }, height: 470.0 })
  while not hawk.has_finished() {
    expect advise(hawk, [hawk.pose], :narrows) != :short
    hawk.step(Command {}, 0.0, :narrows)
  }

  expect hawk.status == :across
}

test "what the advice says of a glide is what happens if it's flown" (
  crossing: Crossing,
  aside: i8,
  back: u8,
  height: u8,
  heading: i8,
) {
  spot = crossing.landfall(Vector {}) + Vector { x: F64(aside) * 10.0, y: -1.0 - F64(back) * 4.0 }
  var hawk = Hawk.arriving(Pose { spot, height: F64(height) + 0.01, heading: F64(heading) / 100.0 })
  advice = advise(hawk, [hawk.pose], crossing)
  while not hawk.has_finished() and crossing.ground_at(hawk.pose.spot) == :water {
    hawk.step(Command {}, 0.0, crossing)
  }

  if advice == :short { expect hawk.status == :ditched }
  if advice == :hold_course { expect hawk.status != :ditched }
}

fn told(hawk: Hawk, crossing: Crossing) -> Text { advise(hawk, [hawk.pose], crossing).words }
fn mentions_flaps(words: Str) -> Bool { words.lower_ascii().contains("flap") }

test "a hawk that spent every flap at take-off is told to turn back, until it's too late" {
  var flight = Flight(:sound, 1)
  for _ in 0..12 { flight.flap() }
  for (height, gist) in [(149.0, "Turn back"), (44.0, "Land is out of reach")] {
    while flight.player().pose.height > height { flight.advance(0.05, 0.0) }
    trail = flight.recording.trail(:player, flight.frame(), memory_seconds)
    words = advise(flight.player(), trail, :sound).words
    expect words.contains(gist) and not mentions_flaps(words)
  }
}

test "a hawk that's low over the fields is told to flap only if it can" {
  pose = Pose { spot: Vector { y: 500.0 }, height: 50.0, climb: -1.4 }
  expect told(hawk_with(pose, 1), :sound)
    == "You’re low! Flap, find lift, or fly into a crag to roost."
  expect told(hawk_with(pose, 0), :sound) == "You’re low! Find lift, or fly into a crag to roost."
}

// A hawk anywhere in the strait, on any heading. It may have flaps that are still to be beaten.
fn hawk_in_strait(crossing: Crossing, flaps_left: Reserve, seed: u16) -> Hawk {
  var rng = random.new(seed)
  x = pick(edit rng, -2500.0, 2500.0)
  spot = Vector { x, y: pick(edit rng, near_shore(x), crossing.far_shore(x)) }
  pose = Pose { spot, height: pick(edit rng, 10.0, 150.0), heading: pick(edit rng, -pi, pi) }
  hawk_with(pose, flaps_left, beats_due: rng.below(2) * rng.between(0, (12 - flaps_left) * 15))
}

// Where a hawk comes to if it turns to this heading and spends these flaps. It's first lifted by
// `gift` meters, to allow for an estimate's error.
fn end_of_glide(
  take hawk: Hawk,
  heading: F64,
  flaps: Int,
  gift: F64,
  crossing: Crossing,
) -> Ground {
  var ticks = 0
  while not hawk.has_finished() and crossing.ground_at(hawk.pose.spot) == :water {
    command = Command { bank: turn_between(hawk.pose.heading, heading) * 4.0, flaps: ticks < flaps }
    hawk.step(command, if ticks == 0 { gift / 0.2 } else { 0.0 }, crossing)
    ticks += 1
  }

  crossing.ground_at(hawk.pose.spot)
}

fn reachable(hawk: Hawk, gift: F64, crossing: Crossing) -> List<Ground> {
  List
    .filled_by(72, i => end_of_glide(hawk, tau * F64(i) / 72.0, hawk.flaps_left, gift, crossing))
    .filter(ground => ground != :water)
}

// README.md says that the advice's estimate may be out by this many meters of height.
const leeway = 8.0

test "a hawk is told to turn back, or that it's too late, only if flying bears that out" (
  crossing: Crossing,
  flaps_left: Reserve,
  seed: u16,
) {
  set_time_limit(120s)
  hawk = hawk_in_strait(crossing, flaps_left, seed)
  words = told(hawk, crossing)
  behind: List<Ground> = if crossing.is_island_next(hawk.pose.spot) {
    [:mainland]
  } else {
    [:mainland, :island]
  }

  if words.contains("Turn back") {
    expect reachable(hawk, leeway, crossing).any(ground => behind.has(ground))
    expect reachable(hawk, -leeway, crossing).all(ground => behind.has(ground))
  }

  if words.contains("out of reach") { expect reachable(hawk, -leeway, crossing).is_empty() }
}
