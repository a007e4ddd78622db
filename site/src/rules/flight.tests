import ./crossing { Ground }
import ./hawk { height_to_cross }
import ./migration { Choice, Migration, begin }
import ./pilots { Pilot }
import ./vector { turn_between }

test "a flight is the same at any frame rate" {
  var smooth = Flight(:sound, 1)
  smooth.flap()
  var jerky = copy smooth
  for _ in 0..601 { smooth.advance(1.0 / 120.0, 0.2) }
  for _ in 0..20 { jerky.advance(0.2504, 0.2) }
  expect smooth.player() == jerky.player() and smooth.ticks == 100
}

test "two flaps between ticks both count" {
  var flight = Flight(:sound, 1)
  flight.flap()
  flight.flap()
  flight.advance(1.0, 0.0)
  expect flight.player().flaps_left == 10
}

test "an empty reserve stays empty until the hawk is back on its roost" {
  set_time_limit(120s)
  var flight = Flight(:sound, 1)
  for _ in 0..15 { flight.flap() }
  flight.advance(1.0, 0.0)
  while flight.player().status == :flying {
    expect flight.player().flaps_left == 0
    pose = flight.player().pose
    flight.advance(0.05, turn_between(pose.heading, (Vector {} - pose.spot).heading()))
  }

  // The three presses that were refused aren't kept for later.
  flight.advance(1.0, 0.0)
  expect flight.player().status == :perched and flight.player().pose.spot == Vector {}
  expect flight.player().flaps_left == 12 and flight.player().flaps_spent == 12
  flight.flap()
  flight.advance(1.0, 0.0)
  expect flight.player().flaps_left == 11 and flight.player().flaps_spent == 13
}

test "a hawk that never circles comes down, and only then is the air revealed" {
  var flight = Flight(:sound, each(1..4))
  flight.flap()
  while flight.ending is none {
    expect flight.revealed_air() is none
    flight.advance(1.0, 0.0)
  }

  expect flight.ending is some(:grounded | :ditched) and flight.revealed_air() is not none
  expect flight.recording.frames.last()?.player.height == 0.0
}

test "a flight that's given up can't be flown on, now that its air is known" {
  var flight = Flight(:sound, 1)
  flight.flap()
  flight.advance(1.0, 0.0)
  flight.abandon()
  (hawk, duration) = (flight.player(), flight.recording.duration())
  flight.flap()
  flight.advance(1.0, 1.0)
  expect flight.ending == some(:abandoned)
  expect flight.player() == hawk and flight.recording.duration() == duration
}

test "the ending says where the hawk came down" {
  // On this day a straight glide just reaches the sea, and a wide turn comes back inland.
  (bank, ending, ground) =
    each((0.0, Ending.ditched, Ground.water), (0.05, Ending.grounded, Ground.mainland))
  var flight = Flight(:sound, 1)
  flight.flap()
  while flight.ending is none { flight.advance(1.0, bank) }
  expect flight.ending == some(ending)
    and Crossing.sound.ground_at(flight.player().pose.spot) == ground
}

test "the replay shows the hawks where they were, in the air that they flew in" {
  var flight = Flight(:narrows, 2), twin = Sky(:narrows, 2)
  flight.flap()
  flight.advance(5.01, 0.3)
  flight.abandon()
  expect flight.revealed_air()?.all_columns() == twin.air.all_columns()

  // Every fourth tick is recorded.
  for at in 1..=100 {
    twin.step(Command { bank: 0.3, flaps: at == 1 })
    if at % 4 != 0 { continue }
    shown = flight.recording.frame_at(twin.time())
    expect shown.player == twin.player.pose and shown.flock == twin.flock()
    expect shown.status == :flying and shown.flapped_height == F64(min(at, 15))
  }
}

test "the replay of a flight that's given up goes on to where the hawk was" {
  var flight = Flight(:sound, 1)
  flight.flap()
  flight.advance(0.16, 0.0)
  flight.abandon()
  expect flight.recording.frames.last()?.player == flight.player().pose
}

test "the replay has each stop at a roost, however short" {
  var flight = Flight(:sound, 1)
  for _ in 0..4 {
    flight.flap()
    flight.advance(0.05, 1.0)
    while flight.player().status == :flying { flight.advance(0.05, 1.0) }
  }

  expect flight.player().status == :perched
  expect flight.recording.frames[1..].count(frame => frame.status == :perched) == 4
}

test "night ends a flight, and nothing changes that ending" {
  set_time_limit(120s)
  var flight = Flight(:sound, 1)
  expect flight.darkness() == 0.0
  flight.advance(1000.0, 0.0)
  expect flight.darkness() == 1.0
  flight.abandon()
  expect flight.ending == some(:benighted) and flight.recording.duration() == 3600.0
}

test "time only hurries far from land and well above the sea" {
  (y, height, expected) =
    each((2000.0, 400.0, 4.0), (4400.0, 400.0, 8.8), (4400.0, 40.0, 4.0), (5900.0, 400.0, 4.0))
  expect pace(Pose { spot: Vector { y }, height }, :sound) == expected
}

fn flying_on(condition: Condition, ticks: Size) -> Flight {
  Flight.migrating(Leg { crossing: :narrows, date: 100, start: :aloft(condition, ticks) })
}

test "a hawk flies on as it was, at the same time of day, among a flock that's already up" {
  condition = Condition { height: 96.0, flaps_left: 7, flaps_spent: 5 }
  flight = flying_on(condition, 2850)
  spot = Vector { y: 200.0 }
  expect flight.progress() == Progress { crossing: :narrows, spot, condition, ticks: 2850 }
  expect flight.player().pose == Pose { spot, height: 96.0 } and flight.player().status == :flying
  expect flight.frame().time == 570.0 and flight.recording.duration() == 0.0
  expect height_to_cross(spot, :narrows).round() == 681.0
  expect flight.frame().flock.count(pose => pose.is_banked() and pose.is_soaring()) >= 5
}

test "a hawk that flies on gets the height that was still to come, and no more" {
  var flight = flying_on(Condition { height: 20.0, flaps_left: 0, beats_due: 10 }, 2850)
  flight.flap()
  flight.advance(1.01, 0.0)

  // It sinks 5.6 m in those four seconds.
  expect flight.player().pose.height.is_near(24.4, 1e-6) and flight.player().flaps_left == 0
}

test "a migration's air is that crossing's on that day, with its afternoon, and the replay has it" {
  var flight = flying_on(Condition { height: 96.0 }, each(0, 15000))
  flight.abandon()
  usual = Sky(:narrows, 100).air
  expect flight.revealed_air() == usual.for_migration() and usual.for_migration() != usual
}

test "night falls at 60:00 on a hawk that flew on, even one that got across just then" {
  (ticks, seconds) = each((17950, 10.0), (18000, 0.2))
  var flight = flying_on(Condition { height: 96.0 }, ticks)
  flight.advance(5.0, 0.0)
  expect flight.ending == some(:benighted) and flight.recording.duration().is_near(seconds, 1e-6)
}

test "in a migration, a hawk can wait on any roost, but landing there ends its flight" {
  roost = each(Crossing.skerry.roosts())
  var flight = Flight.migrating(Leg { crossing: :skerry, date: 1, start: :roost(roost) })
  flight.advance(1.0, 0.0)
  expect flight.ending is none and flight.player().pose.height == roost.height
  flight.flap()
  flight.advance(10.0, 1.0)
  expect flight.ending == some(:roosted) and flight.progress().spot == roost.spot
  expect flight.progress().condition.flaps_spent == 1
}

test "a migrating hawk that gets across has no score for that crossing" {
  set_time_limit(120s)
  var flight = flying_on(Condition { height: 900.0 }, 0)
  while flight.ending is none { flight.advance(1.0, 0.0) }
  expect flight.ending == some(:across) and flight.score() is none
}

// Flies a leg to its end, as a careful hawk would.
fn flown_by_instinct(leg: Leg) -> Progress {
  var flight = Flight.migrating(leg), pilot = Pilot(leg.crossing, leg.date)
  while flight.ending is none {
    command = pilot.decide(flight.player(), flight.sky.felt_lift(), flight.sky.flock())
    if command.flaps { flight.flap() }
    flight.step(command.bank)
  }

  flight.progress()
}

// It flies on whenever it's high enough to look for lift.
fn migration_by_instinct(first_date: Int) -> Migration {
  var (migration, leg) = begin(first_date)
  loop {
    migration.record(flown_by_instinct(leg))
    if migration.is_over() { return migration }
    choices = Choice.all.filter(choice => migration.offers(choice))
    is_high = migration.today.progress.condition.height > 40.0
    leg = migration.choose(choices[if is_high { 0 } else { choices.size - 1 }])
  }
}

test "a migration can be flown by feel and by watching" {
  set_time_limit(5m)
  expect migration_by_instinct(100).is_complete()
}
