import ./air { Column, dusk }
import ./vector { along }

const careful = Temper {
  hand: 1.0,
  circle_radius: 44.0,
  patience: 20.0,
  credulity: 1.5,
  caution: 50.0,
}

// Flies the player's hawk by instinct.
fn fly_by_instinct(crossing: Crossing, day: Int) -> Sky {
  var sky = Sky(crossing, day), instinct = Instinct(careful, day)
  while not sky.player.has_finished() and sky.time() < dusk {
    pose = sky.player.pose
    others = in_sight(pose, sky.flock())
    command = instinct.decide(Senses { pose, lift: sky.felt_lift(), others, crossing })
    sky.step(Command { ..command, flaps: command.flaps or sky.player.status == :perched })
  }

  sky
}

test "each crossing can be flown by feel and by watching" {
  set_time_limit(120s)
  crossing = each(Crossing.all)
  expect fly_by_instinct(crossing, each(1, 2)).player.status == :across
}

test "a hawk that blunders into a leaning column finds its core" {
  var air = Air.still(:narrows)
  column = Column {
    source: Vector { y: 1000.0 },
    radius: 130.0,
    strength: 5.0,
    top: 700.0,
    start: -200.0,
    life: 900.0,
  }

  _ = air.add(column)
  spot = column.core_at(100.0, air.wind) + Vector { x: each(-40.0, 0.0, 80.0), y: -40.0 }
  var migrant = Migrant {
    hawk: Hawk.arriving(Pose { spot, height: 100.0 }),
    instinct: Instinct(careful, 1),
  }

  for i in 0..600 { migrant = migrant.after_tick(air, F64(i) * tick, []) }
  pose = migrant.hawk.pose
  expect pose.height > 250.0 and pose.spot.distance_to(column.core_at(pose.height, air.wind)) < 65.0
}

test "a hawk sees those within its eyesight, and not itself" {
  (own, near, far) = (pose_at(0.0), pose_at(1100.0), pose_at(1101.0))
  expect in_sight(own, [far, own, near]) == [near]
}

fn pose_at(y: F64) -> Pose { Pose { spot: Vector { y }, height: 100.0 } }

fn migrant_at(pose: Pose) -> Migrant {
  Migrant { hawk: Hawk.arriving(pose), instinct: Instinct(careful, 1) }
}

// It climbs so fast that any hawk which knew of it would follow, even from far away.
fn climber_at(spot: Vector) -> Pose { Pose { spot, height: 100.0, bank: 0.9, climb: 50.0 } }

test "a climber draws a hawk from the edge of its sight, and not from beyond" {
  (distance, is_followed) = each((1099.0, true), (1101.0, false), (1499.0, false), (4000.0, false))
  own = pose_at(1000.0)
  climber = climber_at(own.spot + along(each(0.0, 0.8, 1.6, 3.1, -2.4)) * distance)
  expect (after_glimpse(own, [climber]) != after_glimpse(own, [])) == is_followed
}

// A hawk in still air, ten seconds after these others were there for one tick.
fn after_glimpse(own: Pose, others: [Pose]) -> Hawk {
  air = Air.still(:sound)
  var migrant = migrant_at(own).after_tick(air, 0.0, others)
  for i in 1..50 { migrant = migrant.after_tick(air, F64(i) * tick, []) }
  migrant.hawk
}

test "a day opens with hawks that climb and hawks that circle in nothing" {
  sky = Sky(:narrows, 1)
  circling = sky.flock().filter(pose => pose.is_circling())
  expect circling.count(pose => pose.climb > 0.0) >= 5
  expect circling.any(pose => sky.air.lift_at(pose.spot, pose.height, sky.time()) == 0.0)
}

test "the same day has the same sky, and another day has another" {
  flock = Sky(:sound, 7).flock()
  expect flock == Sky(:sound, 7).flock() and flock != Sky(:sound, 8).flock()
}
