import ./vector { along }

const field = Vector { y: 1000.0 }

const sample = Column {
  source: field,
  radius: 100.0,
  strength: 5.0,
  top: 760.0,
  start: 0.0,
  life: 400.0,
}

fn one_column() -> Air {
  var air = Air.still(:narrows)
  _ = air.add(sample)
  air
}

test "a column is refused on the water and on the beach, and taken on an island" {
  var air = Air.still(:skerry)
  expect not air.add(Column { ..sample, source: Vector { y: 4000.0 } })
  expect not air.add(Column { ..sample, source: Vector { y: 2750.0 } })
  expect air.add(Column { ..sample, source: Vector { y: 6500.0 } })
}

test "lift is strongest in the core, and gone at the edge" {
  air = one_column()
  expect air.lift_at(field, 0.0, 200.0) == 5.0
  expect air.lift_at(field + Vector { x: 50.0 }, 0.0, 200.0) == 2.8125
  expect air.lift_at(field + Vector { x: 100.0 }, 0.0, 200.0) == 0.0
}

test "a column leans with the wind" {
  air = one_column()

  // The air at 360 m has had 100 seconds of a 2.2 m/s wind.
  expect air.lift_at(field + along(-1.5) * 220.0, 360.0, 200.0).is_near(5.0, 1e-6)
  expect air.lift_at(field, 360.0, 200.0) == 0.0
}

test "a column grows from the ground, fades from the ground, and stops at its top" {
  expect sample.strength_at(0.0, 50.0) == 5.0 and sample.strength_at(360.0, 50.0) == 0.0
  expect sample.strength_at(0.0, 355.0) == 2.5
  expect sample.strength_at(0.0, 400.0) == 0.0 and sample.strength_at(360.0, 400.0) == 5.0
  expect sample.strength_at(360.0, 500.0) == 0.0
  expect sample.strength_at(760.0, 400.0) == 0.0
}

test "a hawk feels the lift that the replay draws, even after the foot has died" (
  height: u16,
  time: u16,
) {
  air = one_column()
  (up, now) = (F64(height % 800), F64(time % 700))
  expect air.lift_at(sample.core_at(up, air.wind), up, now) == sample.strength_at(up, now)
}

test "a column widens as it rises" {
  air = one_column()

  // Halfway up, its radius is 112.5 m.
  spot = sample.core_at(380.0, air.wind) + Vector { y: 56.25 }
  expect air.lift_at(spot, 380.0, 200.0).is_near(2.8125, 1e-6)
}

test "where two columns overlap, the stronger one gives the lift" {
  (strength, lift) = each((3.0, 5.0), (6.0, 6.0))
  var air = one_column()
  expect air.add(Column { ..sample, strength }) and air.lift_at(field, 0.0, 200.0) == lift
}

test "a day's columns keep clear of the roosts" (crossing: Crossing, day: Int) {
  var rng = random.new(day)
  for column in Air.of_day(crossing, edit rng).columns {
    expect crossing.roosts().all(roost => roost.spot.distance_to(column.source) > 240.0)
  }
}

test "no air rises off the water, even beside a column" (crossing: Crossing, day: u16) {
  var rng = random.new(day)
  air = Air.of_day(crossing, edit rng)
  expect air.columns.size > 40
  for column in air.columns {
    for _ in 0..20 {
      spot = column.source + along(pick(edit rng, 0.0, 7.0)) * pick(edit rng, 0.0, 220.0)
      if crossing.ground_at(spot) == :water {
        expect air.lift_at(spot, 0.0, column.start + 100.0) == 0.0
      }
    }
  }
}

test "the whole rim of a foot is dry, however close to a shore it's taken" (along_shore: u8) {
  crossing = Crossing.skerry
  radius = each(130.0, 165.0)
  x = F64(along_shore) * 7.0 - 900.0
  (from, seaward) = each(
    (Vector { x, y: 1700.0 }, Vector { y: 1.0 }),
    (crossing.island_center(), along(F64(along_shore))),
  )

  // A column is moved toward the sea until it's refused.
  var air = Air.still(crossing), source = from
  while air.add(Column { ..sample, source, radius }) { source += seaward * 5.0 }
  closest = air.columns.last() else panic("it starts well inland")
  for i in 0..126 {
    expect crossing.ground_at(closest.source + along(F64(i) * 0.05) * radius) != :water
  }
}

test "in a migration, a column is weaker the later it starts after 20:00" {
  (minutes, strength) =
    each((-5.0, 6.0), (20.0, 6.0), (21.0, 5.94), (40.0, 4.8), (50.0, 4.2), (60.0, 3.6))
  column = Column { ..sample, strength: 6.0, start: minutes * 60.0 }
  var air = Air.still(:narrows)
  expect air.add(column)
  weaker = air.weakening()
  expect weaker.lift_at(field, 0.0, column.start + 200.0).is_near(strength, 1e-9)
  expect weaker.columns.map(it => Column { ..it, strength: 6.0 }) == [column]
}
