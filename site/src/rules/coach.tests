import math { pi, tau }
import random
import ./blend { pick }
import ./crossing { Ground, cape, home_roost, near_shore }
import ./flight { Flight }
import ./hawk { Command, Reserve, airspeed, hawk_with, heading_for, height_to_cross, tick }
import ./pilots { fly_at }
import ./vector { Vector, along }

// Unless a test says otherwise, the hawk is on a single crossing, has no past and has all the light
// that it could need.
fn advice_for(
  hawk: Hawk,
  crossing: Crossing,
  trail: [Pose] = [],
  roosting: Roosting = :refills,
  is_waiting: Bool = false,
  light: F64 = F64.infinity(),
) -> Advice {
  poses: List<Pose> = if trail.is_empty() { [hawk.pose] } else { trail }
  advise(hawk, poses, crossing, roosting, is_waiting, Light { seconds: light })
}

// The advice at the end of a trail with 20 seconds of each climb, newest first.
fn advice_at(y: F64, height: F64, bank: F64, climbs: [F64]) -> Advice {
  trail = List.filled_by(climbs.size, i => Pose {
    spot: Vector { y },
    height: height - climbs[..i].sum() * 20.0,
    bank,
    climb: climbs[i],
  })

  advice_for(Hawk.arriving(trail[0]), :sound, trail: trail)
}

expect advice_at(500.0, 200.0, 0.0, [-1.4, -1.4]) == :search
expect advice_at(500.0, 200.0, 0.0, [1.0, -1.4]) == :turn
expect advice_at(500.0, 200.0, 0.5, [1.0, 1.0]) == :tighten
expect advice_at(500.0, 200.0, -1.0, [1.0, 1.0]) == :stay
expect advice_at(500.0, 200.0, 1.0, [1.0, -1.0]) == :recenter
expect advice_at(500.0, 200.0, 1.0, [-2.2, -2.2]) == :leave
expect advice_at(500.0, 400.0, 1.0, [0.3, -0.3, 0.3]) == :leave
expect advice_at(500.0, 50.0, 0.0, [-1.4]) == :low(true, :refills)
expect advice_at(500.0, 600.0, 1.0, [2.0]) == :set_out

// From here it's 2 km, which takes 188 m.
expect advice_at(4000.0, 190.0, 0.0, [-1.4]) == :glide(true)
expect advice_at(4000.0, 185.0, 0.0, [-1.4]) == :within_reach(:lighthouse, 1)

test "a hawk that arrives beside the island is told to find lift, and not to turn back" {
  pose = Pose { spot: Vector { x: 500.0, y: 5950.0 }, height: 150.0, climb: -1.4 }
  expect advice_for(Hawk.arriving(pose), :skerry) == :search
}

test "one that's leaving the island is told to turn back, even with no flaps" {
  pose = Pose { spot: Vector { y: 7300.0 }, height: 70.0, climb: -1.4 }
  expect told(hawk_with(pose, 0), :skerry) == "You’re too low for this glide. Turn back."
}

test "one that needs a flap to get to the island is told so" {
  // The shore is about 280 m off, which takes 29 m.
  pose = Pose { spot: Vector { y: 7360.0 }, height: 20.0, heading: pi, climb: -1.4 }
  expect told(hawk_with(pose, 5), :skerry)
    == "1 more flap will get you back to land. Hold this heading."
}

test "a hawk that crossed some lift just before the shore is told to turn back from the shore on" {
  pose = Pose { spot: Vector { y: 2810.0 }, height: 100.0, climb: -1.4 }
  trail = [pose, Pose { ..pose, spot: Vector { y: 2700.0 }, climb: 1.0 }]
  expect advice_for(hawk_with(pose, 0), :narrows, trail: trail) == :turn_back(0)
}

test "a hawk that's climbing in a column that leans over the sea is left to climb" {
  expect advice_at(2850.0, 200.0, 0.0, [1.0, -1.4]) == :turn
  expect advice_at(2850.0, 200.0, 1.0, [1.0, 1.0]) == :stay
  expect advice_at(2850.0, 200.0, 1.0, [-1.0, 2.0, 2.0]) == :recenter

  // That's until the climb has stopped.
  expect advice_at(2850.0, 100.0, 1.0, [0.3, -0.3, 0.3]) == :turn_back(0)
}

test "a hawk that the wind has carried wide of the lighthouse isn't told to turn back" {
  var hawk = Hawk.arriving(Pose { spot: Vector { y: 2810.0 }, height: 470.0 })
  while not hawk.has_finished() {
    expect advice_for(hawk, :narrows) is :glide(_) | :hold_course(_)
    hawk.step(Command {}, 0.0, :narrows)
  }

  expect hawk.status == :across
}

test "what the advice says of a glide is what happens if it's flown" (
  crossing: Crossing,
  aside: i8,
  back: u8,
  height: u8,
  heading: i8,
) {
  spot = crossing.landfall(Vector {}) + Vector { x: F64(aside) * 10.0, y: -1.0 - F64(back) * 4.0 }
  var hawk = Hawk.arriving(Pose { spot, height: F64(height) + 0.01, heading: F64(heading) / 100.0 })
  advice = advice_for(hawk, crossing)
  while not hawk.has_finished() and crossing.ground_at(hawk.pose.spot) == :water {
    hawk.step(Command {}, 0.0, crossing)
  }

  if advice is :within_reach(_, _) | :turn_back(_) | :out_of_reach {
    expect hawk.status == :ditched
  }

  if advice is :hold_course(_) { expect hawk.status != :ditched }
}

fn told(hawk: Hawk, crossing: Crossing) -> Text { advice_for(hawk, crossing).words() }
fn mentions_flaps(words: Str) -> Bool { words.lower_ascii().contains("flap") }

test "a hawk that spent every flap at take-off is told to turn back, until it's too late" {
  var flight = Flight(:sound, 1)
  for _ in 0..12 { flight.flap() }
  for (height, gist) in [(149.0, "Turn back"), (44.0, "Land is out of reach")] {
    while flight.player().pose.height > height { flight.advance(0.05, 0.0) }
    trail = flight.recording.trail(:player, flight.frame(), memory_seconds)
    words = advice_for(flight.player(), :sound, trail: trail).words()
    expect words.contains(gist) and not mentions_flaps(words)
  }
}

test "a hawk that's low over the fields is told to flap only if it can" {
  pose = Pose { spot: Vector { y: 500.0 }, height: 50.0, climb: -1.4 }
  expect told(hawk_with(pose, 1), :sound)
    == "You’re low! Flap, find lift, or fly into a crag to roost."
  expect told(hawk_with(pose, 0), :sound) == "You’re low! Find lift, or fly into a crag to roost."
}

test "a migrating hawk is told that a roost ends the day, and on the last day hears of none" {
  pose = Pose { spot: Vector { y: 500.0 }, height: 50.0, climb: -1.4 }
  (flaps_left, roosting, words) = each(
    (1, Roosting.ends_day, "Flap, find lift, or fly into a crag to roost, which ends the day."),
    (0, Roosting.ends_day, "Find lift, or fly into a crag to roost, which ends the day."),
    (1, Roosting.ends_migration, "Flap, or find lift."),
    (0, Roosting.ends_migration, "Find lift."),
  )
  expect advice_for(hawk_with(pose, flaps_left), :sound, roosting: roosting).words()
    == "You’re low! {words}"
}

test "a hawk that's waiting to fly on is told so, however low it is" {
  pose = Pose { spot: Vector { y: 200.0 }, height: 20.0 }
  (flaps_left, way) = each((7, "Steer or flap"), (0, "Steer"))
  expect advice_for(hawk_with(pose, flaps_left), :narrows, is_waiting: true).words()
    == "The sky waits for you. {way} to fly on."
}

// A hawk that's heading for the lighthouse from 2 km, 40 m below what the glide needs.
fn short_of_lighthouse(crossing: Crossing) -> Pose {
  spot = crossing.landfall(Vector {}) - Vector { y: 2000.0 }
  Pose { spot, height: height_to_cross(spot, crossing) - 40.0 }
}

test "a hawk that's 40 m short is told that three flaps will do, if it has them" {
  crossing = each(Crossing.all)
  pose = short_of_lighthouse(crossing)
  for flaps_left in [3, 5] {
    expect told(hawk_with(pose, flaps_left), crossing)
      == "3 more flaps will get you to the land ahead. Aim for the lighthouse."
  }

  expect not mentions_flaps(told(hawk_with(pose, 2), crossing))
}

test "each flap counts as soon as it's spent, however long its beats have to wait" {
  ticks_between = each(1, 7, 20)
  var hawk = hawk_with(short_of_lighthouse(:sound), 3)
  for words in [
    "2 more flaps will get you to the land ahead. Aim for the lighthouse.",
    "1 more flap will get you to the land ahead. Aim for the lighthouse.",
  ] {
    for at in 0..ticks_between {
      hawk.step(Command { flaps: at == 0 }, 0.0, :sound)
      expect told(hawk, :sound) == words
    }
  }

  hawk.step(Command { flaps: true }, 0.0, :sound)
  expect told(hawk, :sound)
    == "You’ll have the height to reach the land ahead. Aim for the lighthouse."
}

test "a hawk that's wide of the lighthouse is sent to the shore that it can reach" {
  // The shore is about 300 m off, and the lighthouse is 1,500 m.
  pose = Pose { spot: Vector { x: -1500.0, y: 6980.0 }, height: 20.0 }
  expect advice_for(hawk_with(pose, 12), :narrows) == :within_reach(:straight_on, 1)
  alongshore = Pose { ..pose, heading: pi / 2.0 }
  for flaps_left in [2, 12] {
    expect advice_for(hawk_with(alongshore, flaps_left), :narrows)
      == :within_reach(:nearest_shore, 2)
  }
}

test "the way back allows for the wind, and for the turn" {
  // The cape is 1 km behind. That takes 107 m into the Sound's wind, 94 m with the Skerry's, and
  // 20 m more to turn about.
  (crossing, faces_land, needed) = each(
    (Crossing.sound, true, 107.0),
    (Crossing.skerry, true, 94.0),
    (Crossing.sound, false, 127.0),
  )
  spot = Vector { y: 3800.0 }
  heading = if faces_land { heading_for(spot, cape, crossing.wind()) } else { 0.0 }
  way_back = if faces_land { Advice.heading_back(0) } else { :turn_back(0) }
  for (spare, advice) in [(2.0, way_back), (-2.0, Advice.out_of_reach)] {
    pose = Pose { spot, height: needed + spare, heading }
    expect advice_for(hawk_with(pose, 0), crossing) == advice
  }
}

test "the way back is given with its flaps, and a hawk that's on it is told to hold its heading" {
  // From here it takes about 84 m with the turn, and 64 m without.
  (heading, height, flaps_left, words) = each(
    (0.0, 45.0, 5, "You’re too low for this glide. Turn back. 3 more flaps will get you to land."),
    (pi, 45.0, 5, "2 more flaps will get you back to land. Hold this heading."),
    (pi, 55.0, 1, "1 more flap will get you back to land. Hold this heading."),
    (pi, 70.0, 5, "You have the height to get back to land. Hold this heading."),
    (0.0, 100.0, 5, "You’re too low for this glide. Turn back."),
    (0.0, 45.0, 1, "You’re too low. Land is out of reach."),
  )
  pose = Pose { spot: Vector { y: 3400.0 }, height, heading }
  expect told(hawk_with(pose, flaps_left), :sound) == words
}

test "a hawk that has passed the island can turn back to it, if it has the flaps" {
  pose = Pose { spot: Vector { y: 7800.0 }, height: 60.0 }
  expect advice_for(hawk_with(pose, 3), :skerry) == :turn_back(2)
  expect advice_for(hawk_with(pose, 0), :skerry) == :out_of_reach
}

// A hawk anywhere in the strait, on any heading. It may have flaps that are still to be beaten.
fn hawk_in_strait(crossing: Crossing, flaps_left: Reserve, seed: u16) -> Hawk {
  var rng = random.new(seed)
  x = pick(edit rng, -2500.0, 2500.0)
  spot = Vector { x, y: pick(edit rng, near_shore(x), crossing.far_shore(x)) }
  pose = Pose { spot, height: pick(edit rng, 10.0, 150.0), heading: pick(edit rng, -pi, pi) }
  hawk_with(pose, flaps_left, beats_due: rng.below(2) * rng.between(0, (12 - flaps_left) * 15))
}

// Where a hawk at sea comes to if it spends these flaps, and keeps aiming at a spot.
fn end_of_glide(hawk: Hawk, aim: Vector, flaps: Int, gift: F64, crossing: Crossing) -> Ground {
  (flown, _) =
    fly_at(hawk, aim, crossing, it => crossing.ground_at(it) != :water, flaps: flaps, gift: gift)
  crossing.ground_at(flown.pose.spot)
}

// A spot that's so far along the hawk's track that aiming at it holds the heading.
fn dead_ahead(pose: Pose, crossing: Crossing) -> Vector {
  pose.spot + (along(pose.heading) * airspeed + crossing.wind()) * 1e6
}

fn land_ahead(spot: Vector, crossing: Crossing) -> List<Ground> {
  if crossing.is_island_next(spot) { [:island, :far_shore] } else { [:far_shore] }
}

// The land that's found by trying every fifth degree of the compass.
fn land_in_reach(hawk: Hawk, flaps: Int, gift: F64, crossing: Crossing) -> List<Ground> {
  aims = List.filled_by(72, i => hawk.pose.spot + along(tau * F64(i) / 72.0) * 1e6)
  aims.map(aim => end_of_glide(hawk, aim, flaps, gift, crossing)).filter(it => it != :water)
}

// README.md says that the advice's estimate may be out by this many meters of height.
const leeway = 8.0

// The next test flies the way back.
test "a low hawk at sea is sent to land ahead that it can reach, and hears otherwise only if there's none" (
  crossing: Crossing,
  left: Reserve,
  seed: u16,
) {
  set_time_limit(120s)
  hawk = hawk_in_strait(crossing, left, seed)
  pose = hawk.pose
  ahead = land_ahead(pose.spot, crossing)
  match advice_for(hawk, crossing) {
    :within_reach(:lighthouse, flaps) =>
      expect ahead.has(end_of_glide(hawk, crossing.landfall(pose.spot), flaps, leeway, crossing))
    :within_reach(:straight_on, flaps) =>
      expect ahead.has(end_of_glide(hawk, dead_ahead(pose, crossing), flaps, 0.0, crossing))
    :within_reach(:nearest_shore, flaps) =>
      expect land_in_reach(hawk, flaps, leeway, crossing).any(it => ahead.has(it))
    :turn_back(_) | :heading_back(_) =>
      expect not land_in_reach(hawk, left, -leeway, crossing).any(it => ahead.has(it))
    :out_of_reach => expect land_in_reach(hawk, left, -leeway, crossing).is_empty()
    else => {}
  }
}

// The flaps that a player would spend on reading this.
fn flaps_asked(words: Str) -> Int {
  (before, some(_)) = words.cut_text(" more flap") else return 0
  before.split_text(" ").list().last()?.to_int() else panic("there's no number")
}

test "a hawk that does just what it's told gets back to land, and needs every flap that's asked for" (
  crossing: Crossing,
  left: Reserve,
  seed: u16,
) {
  set_time_limit(120s)
  hawk = hawk_in_strait(crossing, left, seed)
  pose = hawk.pose
  words = told(hawk, crossing)
  flaps = flaps_asked(words)
  expect flaps <= left

  behind = Ground.all.filter(it => it != :water and not land_ahead(pose.spot, crossing).has(it))
  straight_on = dead_ahead(pose, crossing)
  must_turn = words.contains("Turn back")
  if not must_turn and not words.contains("back to land. Hold this heading") { return }
  expect land_in_reach(hawk, flaps, leeway, crossing).any(it => behind.has(it))
  if must_turn {
    expect flaps == 0
      or not land_in_reach(hawk, flaps - 1, -leeway, crossing).any(it => behind.has(it))
    expect not behind.has(end_of_glide(hawk, straight_on, left, -1.0, crossing))
  } else {
    expect behind.has(end_of_glide(hawk, straight_on, flaps, 0.0, crossing))
    expect flaps == 0 or end_of_glide(hawk, straight_on, flaps - 1, -1.0, crossing) == :water
  }
}

// How long a hawk with height to spare takes to get to the land ahead. It keeps aiming at a spot,
// or with none it flies level.
fn seconds_to_land(pose: Pose, aim: Vector?, crossing: Crossing) -> F64 {
  ahead = land_ahead(pose.spot, crossing)
  hawk = Hawk.arriving(Pose { ..pose, height: 2000.0 })

  // The aim is on the waterline, so a glide along the shore can touch it between two ticks.
  (flown, ticks) = fly_at(hawk, aim, crossing, it => {
    ahead.has(crossing.ground_at(it)) or (aim is some(spot) and it.distance_to(spot) < 2.0)
  })

  is_there = flown.status == :flying or ahead.has(crossing.ground_at(flown.pose.spot))
  if is_there { F64(ticks) * tick } else { F64.infinity() }
}

// This flies to the five likeliest spots on the shore.
fn seconds_to_nearest_shore(pose: Pose, crossing: Crossing) -> F64 {
  spots =
    crossing.shores(:ahead, pose.spot).sorted_by(spot => glide_to(pose, spot, crossing).height)
  spots[..5].map(spot => seconds_to_land(pose, spot, crossing)).sorted()[0]
}

// Each hawk is tried with ever more light, from well short of what it needs.
test "a hawk is sent on only to land that it gets to before night, and otherwise hears of the night" (
  crossing: Crossing,
  left: Reserve,
  seed: u16,
) {
  set_time_limit(120s)
  var rng = random.new(seed)
  x = pick(edit rng, -2500.0, 2500.0)
  spot = Vector { x, y: pick(edit rng, 0.0, crossing.far_shore(x) - 100.0) }
  if land_ahead(spot, crossing).has(crossing.ground_at(spot)) { return }
  height = max(height_to_cross(spot, crossing) + pick(edit rng, -150.0, 200.0), 10.0)
  heading = if rng.below(2) == 0 { pick(edit rng, -0.5, 0.5) } else { pick(edit rng, -pi, pi) }
  pose = Pose { spot, height, heading, bank: pick(edit rng, -1.0, 1.0) }
  hawk = hawk_with(pose, left)
  by_day = advice_for(hawk, crossing)

  to_lighthouse = seconds_to_land(pose, crossing.landfall(spot), crossing)
  straight_on = seconds_to_land(Pose { ..pose, bank: 0.0 }, none, crossing)
  to_shore = seconds_to_nearest_shore(pose, crossing)
  for spare in [-30, -10, -3, -1, 0, 1, 3, 10, 30, 100] {
    light = max(to_shore + F64(spare), 0.0) + tick / 2.0
    advice = advice_for(hawk, crossing, light: light)
    match advice {
      :set_out | :glide(_) | :within_reach(:lighthouse, _) => expect to_lighthouse <= light
      :hold_course(_) | :within_reach(:straight_on, _) => expect straight_on <= light
      :within_reach(:nearest_shore, _) => expect to_shore <= light
      else => {}
    }

    is_warned = advice.words().starts_with("Night will fall before you reach the land ahead.")
    if by_day is :low(_, _) | :turn_back(_) | :heading_back(_) | :out_of_reach {
      expect advice == by_day
    } else if spare <= -30 {
      expect is_warned
    } else if spare >= 10 {
      expect not is_warned
    }
  }
}

test "at dusk, a crag is named only over land, and only when a roost would end the day" {
  (y, roosting) = (each(200.0, 3400.0), each(Roosting.all))
  pose = Pose { spot: Vector { y }, height: 800.0 }
  expect advice_for(hawk_with(pose, 7), :narrows, roosting: roosting, light: 60.0)
    == :nightfall(y == 200.0 and roosting == :ends_day)
}

test "the night isn't spoken of to a hawk that's waiting, perched or low" {
  pose = Pose { spot: Vector { y: 200.0 }, height: 50.0 }
  hawk = hawk_with(pose, 7)
  expect advice_for(hawk, :narrows, is_waiting: true, light: 60.0) == :waiting(true)
  expect advice_for(hawk, :narrows, light: 60.0) == :low(true, :refills)
  perched = Hawk.perched_on(home_roost)
  expect advice_for(perched, :narrows, light: 60.0) == :take_off
}

test "a hawk that hasn't the light for the lighthouse is sent to a shore that it has the light for" {
  // The shore is about 20 seconds off, and the lighthouse is two minutes.
  (heading, light, advice) = each(
    (0.0, 140.0, Advice.glide(true)),
    (0.0, 60.0, Advice.hold_course(true)),
    (pi / 2.0, 60.0, Advice.within_reach(:nearest_shore, 0)),
    (0.0, 15.0, Advice.nightfall(false)),
  )
  pose = Pose { spot: Vector { x: -1500.0, y: 6980.0 }, height: 400.0, heading }
  expect advice_for(hawk_with(pose, 12), :narrows, light: light) == advice
}

test "a hawk that has just the panel's height hears of the night, even if it's facing away" {
  spot = Vector { y: 4000.0 }
  pose = Pose { spot, height: height_to_cross(spot, :sound) + 1.0, heading: pi }
  expect advice_for(hawk_with(pose, 0), :sound, light: 60.0) == :nightfall(false)
}

test "on the Skerry, the light has only to last to the island until that's been reached" {
  // It's 5:01 from the first of these to the island, and 4:47 from the second to the far shore.
  (y, light, advice) =
    each((2000.0, 320.0, Advice.set_out), (6500.0, 270.0, Advice.nightfall(true)))
  pose = Pose { spot: Vector { y }, height: 800.0 }
  expect advice_for(hawk_with(pose, 12), :skerry, roosting: :ends_day, light: light) == advice
}

// `past` says whether the hawk was circling, and whether it was climbing, at each earlier pose.
test "over water, only a hawk that's coming to the island and can glide there is told to find lift" (
  crossing: Crossing,
  left: Reserve,
  past: List<(Bool, Bool)>,
  seed: u16,
) {
  set_time_limit(120s)
  var rng = random.new(seed)
  center = crossing.island_center()
  anywhere = hawk_in_strait(crossing, left, seed).pose
  beside = center + along(pick(edit rng, -pi, pi)) * pick(edit rng, 550.0, 1200.0)
  pose = Pose {
    ..anywhere,
    spot: if rng.below(2) == 0 { beside } else { anywhere.spot },
    climb: -1.4,
  }

  if crossing.ground_at(pose.spot) != :water { return }
  trail = [pose] + past.map(((circled, climbed)) => Pose {
    ..pose,
    bank: if circled { 1.0 } else { 0.0 },
    climb: if climbed { 1.0 } else { -1.4 },
  })

  hawk = hawk_with(pose, left)
  advice = advice_for(hawk, crossing, trail: trail)
  distance = pose.spot.distance_to(center)
  moved = pose.spot + (along(pose.heading) * airspeed + crossing.wind()) * 0.001
  is_coming = crossing.has_island
    and not crossing.is_island_next(pose.spot)
    and moved.distance_to(center) < distance < 1100.0
  if advice is :search | :leave | :low(_, _) | :recenter | :tighten | :stay | :turn | :set_out {
    expect is_coming and land_in_reach(hawk, 0, leeway, crossing).has(:island)
  } else {
    expect not is_coming or not land_in_reach(hawk, 0, -leeway, crossing).has(:island)
  }
}

test "a low hawk is sent back even at dusk, and only one that could go on hears of the night" {
  (height, flaps_left, light, words) = each(
    (45.0, 5, 10.0, "You’re too low for this glide. Turn back. 3 more flaps will get you to land."),
    (200.0, 2, 10.0, "You’re too low for this glide. Turn back."),
    (200.0, 5, 10.0, "Night will fall before you reach the land ahead."),
    (200.0, 5, 600.0, "3 more flaps will get you to the land ahead. Aim for the lighthouse."),
  )
  pose = Pose { spot: Vector { y: 3400.0 }, height, climb: -1.4 }
  expect advice_for(hawk_with(pose, flaps_left), :sound, roosting: :ends_day, light: light).words()
    == words
}

test "over the island at dusk, a hawk hears of the night and of a crag, unless it's low" {
  night = "Night will fall before you reach the land ahead."
  (height, roosting, words): (F64, Roosting, Text) = each(
    (300.0, :ends_day, "{night} Roost on a crag, which ends the day."),
    (300.0, :ends_migration, night),
    (300.0, :refills, night),
    (
      50.0,
      :ends_day,
      "You’re low! Flap, find lift, or fly into a crag to roost, which ends the day.",
    ),
  )
  pose = Pose { spot: Vector { y: 6500.0 }, height, climb: -1.4 }
  expect advice_for(hawk_with(pose, 5), :skerry, roosting: roosting, light: 120.0).words() == words
}
