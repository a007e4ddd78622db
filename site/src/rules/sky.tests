import ./air { Column, dusk }
import ./pilots { Pilot, careful }
import ./vector { along }

test "each crossing can be flown by feel and by watching" {
  set_time_limit(120s)
  crossing = each(Crossing.all)
  date = each(1, 2)
  var sky = Sky(crossing, date), pilot = Pilot(crossing, date)
  while not sky.player.has_finished() and sky.time() < dusk {
    sky.step(pilot.decide(sky.player, sky.felt_lift(), sky.flock()))
  }

  expect sky.player.status == :across
}

test "a hawk that blunders into a leaning column finds its core" {
  var air = Air.still(:narrows)
  column = Column {
    source: Vector { y: 1000.0 },
    radius: 130.0,
    strength: 5.0,
    top: 700.0,
    start: -200.0,
    life: 900.0,
  }

  _ = air.add(column)
  spot = column.core_at(100.0, air.wind) + Vector { x: each(-40.0, 0.0, 80.0), y: -40.0 }
  var migrant = Migrant {
    hawk: Hawk.arriving(Pose { spot, height: 100.0 }),
    instinct: Instinct(careful, 1),
  }

  for i in 0..600 { migrant = migrant.after_tick(air, F64(i) * tick, []) }
  pose = migrant.hawk.pose
  expect pose.height > 250.0 and pose.spot.distance_to(column.core_at(pose.height, air.wind)) < 65.0
}

test "a hawk sees those within its eyesight, and not itself" {
  (own, near, far) = (pose_at(0.0), pose_at(1100.0), pose_at(1101.0))
  expect in_sight(own, [far, own, near]) == [near]
}

fn pose_at(y: F64) -> Pose { Pose { spot: Vector { y }, height: 100.0 } }

fn migrant_at(pose: Pose) -> Migrant {
  Migrant { hawk: Hawk.arriving(pose), instinct: Instinct(careful, 1) }
}

// It climbs so fast that any hawk which knew of it would follow, even from far away.
fn climber_at(spot: Vector) -> Pose { Pose { spot, height: 100.0, bank: 0.9, climb: 50.0 } }

test "a climber draws a hawk from the edge of its sight, and not from beyond" {
  (distance, is_followed) = each((1099.0, true), (1101.0, false), (1499.0, false), (4000.0, false))
  own = pose_at(1000.0)
  climber = climber_at(own.spot + along(each(0.0, 0.8, 1.6, 3.1, -2.4)) * distance)
  expect (after_glimpse(own, [climber]) != after_glimpse(own, [])) == is_followed
}

// A hawk in still air, ten seconds after these others were there for one tick.
fn after_glimpse(own: Pose, others: [Pose]) -> Hawk {
  air = Air.still(:sound)
  var migrant = migrant_at(own).after_tick(air, 0.0, others)
  for i in 1..50 { migrant = migrant.after_tick(air, F64(i) * tick, []) }
  migrant.hawk
}

// The first rule, written out plainly. It shares no code with the sky.
fn plain_move(migrant: Migrant, sky: Sky) -> Hawk {
  var hawk = migrant.hawk, instinct = copy migrant.instinct
  pose = migrant.hawk.pose
  others = (sky.migrants.map(it => it.hawk.pose) + [sky.player.pose]).filter(other => {
    0.0 < (other.spot.x - pose.spot.x).hypot(other.spot.y - pose.spot.y) <= 1100.0
  })

  lift = sky.air.lift_at(pose.spot, pose.height, -240.0 + F64(sky.ticks) * 0.2)
  crossing = sky.air.crossing
  hawk.step(instinct.decide(Senses { pose, lift, others, crossing }), lift, crossing)
  hawk
}

test "each hawk moves by what it feels and sees, and is replaced only when it leaves" {
  set_time_limit(120s)
  var sky = Sky(each(Crossing.all), 3), newcomers = 0
  for at in 0..1500 {
    expected = sky.migrants.map(migrant => plain_move(migrant, sky))
    sky.step(Command { bank: if at < 200 { 0.0 } else { 0.7 }, flaps: at % 100 == 0 })
    for i, moved in expected {
      hawk = sky.migrants[i].hawk
      if moved.status == :flying {
        expect hawk == moved
      } else {
        expect hawk.status == :flying and hawk.pose.spot.y == -1200.0 and hawk.flaps_spent == 0
        newcomers += 1
      }
    }
  }

  expect newcomers > 0 and sky.flock().size == 72
}

test "the flock that a day opens with has flown there from dawn" {
  opening = Sky(each(Crossing.all), 4)
  var sky = Sky.at_dawn(opening.air, 4)
  for _ in 0..1200 { sky.step(Command {}) }
  expect opening.time() == 0.0 and opening.flock() == sky.flock()
}

test "where a hawk is at dawn doesn't tell where the first column is" {
  set_time_limit(120s)
  crossing = each(Crossing.all)
  skies = List.filled_by(10, date => Sky.at_dawn(Sky(crossing, date).air, date))
  left_to_right = skies.sorted_by(sky => sky.air.all_columns()[0].source.x)
  for i in 0..flock_size {
    places = left_to_right.map(sky => sky.flock()[i].spot.x)
    expect places != places.sorted()
  }
}

test "a migrant follows the player as it would any other climber" {
  side = each(-1.0, 1.0)
  var sky = Sky {
    ..Sky.at_dawn(Air.still(:sound), 1),
    player: Hawk.arriving(climber_at(Vector { x: side * 500.0, y: 1000.0 })),
    migrants: [migrant_at(pose_at(1000.0))],
  }

  sky.step(Command {})
  expect sky.flock()[0].bank.sign() == side
}

test "no ground refills a hawk that flies over it" {
  // These are the home roost, the cape, the sea, the island, its roost and the far shore.
  (x, y) =
    each((0.0, -30.0), (0.0, 2600.0), (0.0, 4000.0), (0.0, 6500.0), (260.0, 6140.0), (0.0, 10180.0))
  pose = Pose { spot: Vector { x, y }, height: 300.0 }
  var sky = Sky { ..Sky.at_dawn(Air.still(:skerry), 1), player: Hawk.arriving(pose) }
  for at in 0..30 { sky.step(Command { flaps: at < 3 }) }
  expect sky.player.flaps_left == 9 and sky.player.flaps_spent == 3
}

test "a day opens with hawks that climb and hawks that circle in nothing" {
  sky = Sky(:narrows, 1)
  circling = sky.flock().filter(pose => pose.is_banked())
  expect circling.count(pose => pose.climb > 0.0) >= 5
  expect circling.any(pose => sky.air.lift_at(pose.spot, pose.height, sky.time()) == 0.0)
}

test "the same day has the same sky, and another day has another" {
  flock = Sky(:sound, 7).flock()
  expect flock == Sky(:sound, 7).flock() and flock != Sky(:sound, 8).flock()
}

test "any number in the address is a day, with air of its own" {
  set_time_limit(120s)
  dates = [Int.min_value(), -1, 0, 1, 11, 257, 9999, Int.max_value()]
  airs = dates.map(date => Sky(:skerry, date).air)
  for i, date in dates {
    expect Sky(:skerry, date).air == airs[i] and airs.count(it => it == airs[i]) == 1
  }
}

test "a day that has been shared keeps its air and its flock" {
  (crossing, of_air, of_flock) = each(
    (Crossing.sound, 270293.523, 36947.973),
    (Crossing.narrows, 275448.355, 38267.641),
    (Crossing.skerry, 421853.498, 55549.707),
  )
  sky = Sky(crossing, 100)
  figures = sky.air.all_columns()
    .map(it => it.source.x + it.source.y + it.radius + it.strength + it.top + it.start + it.life)
  expect figures.sum().is_near(of_air, 0.001)
  expect sky.flock().sum(pose => pose.spot.x + pose.spot.y + pose.height).is_near(of_flock, 0.001)
}

test "a migration has a single crossing's columns until 20:00, and as many after" {
  crossing = each(Crossing.all)
  usual = Sky(crossing, 100).air.all_columns()
  shifted = Sky.migrating(crossing, 100, :roost(home_roost)).air.all_columns()
  expect shifted.size == usual.size
  expect shifted.filter(it => it.start <= 1200.0) == usual.filter(it => it.start <= 1200.0)
  expect shifted.map(it => it.source) != usual.map(it => it.source)
}

test "a day's number gives a migration the same air, wherever and whenever its flight starts" {
  set_time_limit(120s)
  start: Start =
    each(:roost(Crossing.skerry.roosts()[2]), :aloft(Condition { height: 96.0 }, 15000))
  var sky = Sky.migrating(:skerry, 100, start)
  for at in 0..50 { sky.step(Command { bank: 0.3, flaps: at == 0 }) }
  expect sky.air == Sky.migrating(:skerry, 100, :roost(home_roost)).air
}
