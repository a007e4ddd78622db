import ./crossing { Ground }

const field = Vector { y: 1000.0 }

const sample = Column {
  source: field,
  radius: 100.0,
  strength: 5.0,
  top: 760.0,
  start: 0.0,
  life: 400.0,
}

fn one_column() -> Air {
  var air = Air.still(:narrows)
  _ = air.add(sample)
  air
}

test "a column is refused on the water and on the beach, and taken on an island" {
  var air = Air.still(:skerry)
  expect not air.add(Column { ..sample, source: Vector { y: 4000.0 } })
  expect not air.add(Column { ..sample, source: Vector { y: 2750.0 } })
  expect air.add(Column { ..sample, source: Vector { y: 6500.0 } })
}

test "lift is strongest in the core, and gone at the edge" {
  air = one_column()
  expect air.lift_at(field, 0.0, 200.0) == 5.0
  expect air.lift_at(field + Vector { x: 50.0 }, 0.0, 200.0) == 2.8125
  expect air.lift_at(field + Vector { x: 100.0 }, 0.0, 200.0) == 0.0
}

test "a column leans with the wind" {
  air = one_column()

  // The air at 360 m has had 100 seconds of a 2.2 m/s wind.
  expect air.lift_at(field + along(-1.5) * 220.0, 360.0, 200.0).is_near(5.0, 1e-6)
  expect air.lift_at(field, 360.0, 200.0) == 0.0
}

test "a column grows from the ground, fades from the ground, and stops at its top" {
  expect sample.strength_at(0.0, 50.0) == 5.0 and sample.strength_at(360.0, 50.0) == 0.0
  expect sample.strength_at(0.0, 355.0) == 2.5
  expect sample.strength_at(0.0, 400.0) == 0.0 and sample.strength_at(360.0, 400.0) == 5.0
  expect sample.strength_at(360.0, 500.0) == 0.0
  expect sample.strength_at(760.0, 400.0) == 0.0
}

test "a hawk feels the lift that the replay draws, even after the foot has died" (
  height: u16,
  time: u16,
) {
  air = one_column()
  (up, now) = (F64(height % 800), F64(time % 700))
  expect air.lift_at(sample.core_at(up, air.wind), up, now) == sample.strength_at(up, now)
}

test "a column widens as it rises" {
  air = one_column()

  // Halfway up, its radius is 112.5 m.
  spot = sample.core_at(380.0, air.wind) + Vector { y: 56.25 }
  expect air.lift_at(spot, 380.0, 200.0).is_near(2.8125, 1e-6)
}

test "where two columns overlap, the stronger one gives the lift" {
  (strength, lift) = each((3.0, 5.0), (6.0, 6.0))
  var air = one_column()
  expect air.add(Column { ..sample, strength }) and air.lift_at(field, 0.0, 200.0) == lift
}

test "a day's columns keep clear of the roosts" (crossing: Crossing, date: Int) {
  var rng = random.new(date)
  for column in Air.drawn(crossing, edit rng).columns {
    expect crossing.roosts().all(roost => roost.spot.distance_to(column.source) > 240.0)
  }
}

test "no air rises off the water, even beside a column" (crossing: Crossing, date: u16) {
  var rng = random.new(date)
  air = Air.drawn(crossing, edit rng)
  expect air.columns.size > 40
  for column in air.columns {
    for _ in 0..20 {
      spot = column.source + along(pick(edit rng, 0.0, 7.0)) * pick(edit rng, 0.0, 220.0)
      if crossing.ground_at(spot) == :water {
        expect air.lift_at(spot, 0.0, column.start + 100.0) == 0.0
      }
    }
  }
}

test "the whole rim of a foot is dry, however close to a shore it's taken" (along_shore: u8) {
  crossing = Crossing.skerry
  radius = each(130.0, 165.0)
  x = F64(along_shore) * 7.0 - 900.0
  (from, seaward) = each(
    (Vector { x, y: 1700.0 }, Vector { y: 1.0 }),
    (crossing.island_center(), along(F64(along_shore))),
  )

  // A column is moved toward the sea until it's refused.
  var air = Air.still(crossing), source = from
  while air.add(Column { ..sample, source, radius }) { source += seaward * 5.0 }
  closest = air.columns.last() else panic("it starts well inland")
  for i in 0..126 {
    expect crossing.ground_at(closest.source + along(F64(i) * 0.05) * radius) != :water
  }
}

test "in a migration, a column is weaker the later it starts after 20:00" {
  (minutes, strength) =
    each((-5.0, 6.0), (20.0, 6.0), (21.0, 5.94), (40.0, 4.8), (50.0, 4.2), (60.0, 3.6))
  column = Column { ..sample, strength: 6.0, start: minutes * 60.0 }
  var air = Air.still(:narrows)
  expect air.add(column)
  weaker = air.for_migration()
  [moved] = weaker.columns else panic("there's still one column")
  expect weaker.lift_at(moved.source, 0.0, column.start + 200.0).is_near(strength, 1e-9)
  expect Column { ..moved, source: field, strength: 6.0 } == column
}

// A migration's air, if the single crossing had just one column, at this spot.
fn migrating(crossing: Crossing, spot: (F64, F64), start: Duration) -> Air {
  var air = Air.still(crossing)
  source = Vector { x: spot.0, y: spot.1 }
  column = Column {
    ..sample,
    source,
    radius: 150.0,
    strength: 6.0,
    start: F64(start.ms()) / 1000.0,
  }

  if not air.add(column) { panic("the single crossing can't have that column") }
  air.for_migration()
}

fn rounded(spot: Vector) -> (F64, F64) { (spot.x.round(), spot.y.round()) }

test "in a migration, a column stands 15 m downwind for each minute that it starts after 20:00" {
  (crossing, from, start, to, strength) = each(
    (Crossing.sound, (-400.0, 600.0), 0s, (-400.0, 600.0), 6.0),
    (Crossing.sound, (-400.0, 600.0), 20m, (-400.0, 600.0), 6.0),
    (Crossing.sound, (-400.0, 600.0), 20m + 20s, (-397.0, 604.0), 5.98),
    (Crossing.sound, (-400.0, 600.0), 30m, (-303.0, 715.0), 5.4),
    (Crossing.narrows, (400.0, 1200.0), 40m, (101.0, 1221.0), 4.8),
    (Crossing.skerry, (-300.0, 1000.0), 50m, (88.0, 773.0), 4.2),
  )
  [column] = migrating(crossing, from, start).columns else panic("there's still one column")
  expect rounded(column.source) == to and column.strength.is_near(strength, 1e-9)
}

test "a shifted column stands still, and leans as it did" {
  air = migrating(:narrows, (400.0, 1200.0), 40m)
  expect air.lift_at(Vector { x: 101.0, y: 1221.0 }, 0.0, 45.0 * 60.0).is_near(4.8, 0.001)
  expect air.lift_at(Vector { x: -119.0, y: 1237.0 }, 360.0, 45.0 * 60.0).is_near(4.8, 0.001)
  expect rounded(air.columns[0].core_at(360.0, air.wind)) == (-119.0, 1237.0)
}

test "a shifted column leaves no lift where it was" {
  air = migrating(:skerry, (-300.0, 1000.0), 50m)
  expect air.lift_at(Vector { x: -300.0, y: 1000.0 }, 50.0, 52.0 * 60.0) == 0.0
  expect air.lift_at(Vector { x: 88.0, y: 773.0 }, 50.0, 52.0 * 60.0) > 3.5
}

test "a column that would stand within 240 m of any roost stays where it was, and is still weaker" {
  // These would be 134, 282, 239 and 241 m from the cape's crag, and then by the other two roosts.
  (crossing, from, to) = each(
    (Crossing.narrows, (100.0, 2100.0), (100.0, 2100.0)),
    (Crossing.narrows, (250.0, 2100.0), (-49.0, 2121.0)),
    (Crossing.narrows, (208.0, 2129.0), (208.0, 2129.0)),
    (Crossing.narrows, (210.0, 2129.0), (-89.0, 2150.0)),
    (Crossing.skerry, (-200.0, 380.0), (-200.0, 380.0)),
    (Crossing.skerry, (-100.0, 6450.0), (-100.0, 6450.0)),
  )
  [column] = migrating(crossing, from, 40m).columns else panic("there's still one column")
  expect rounded(column.source) == to and column.strength.is_near(4.8, 1e-9)
}

test "a column that would stand in the sea or on a beach stays where it was, and is still weaker" {
  (crossing, from, start, ground, strength) = each(
    (Crossing.sound, (200.0, 2400.0), 50m, Ground.water, 4.2),
    (Crossing.sound, (0.0, 2400.0), 40m, Ground.mainland, 4.8),
    (Crossing.skerry, (350.0, 6600.0), 50m, Ground.water, 4.2),
  )
  [column] = migrating(crossing, from, start).columns else panic("there's still one column")
  expect rounded(column.source) == from and column.strength.is_near(strength, 1e-9)
  expect crossing.ground_at(downwind_of(column, crossing)) == ground
}

// The afternoon's shift as README.md gives it, written out plainly.
fn downwind_of(column: Column, crossing: Crossing) -> Vector {
  meters = max(column.start - 1200.0, 0.0) / 4.0
  column.source + crossing.wind() * (meters / crossing.wind().length())
}

test "any day's columns are shifted as a plain model says, and are dry and clear of the roosts" (
  crossing: Crossing,
  date: Int,
) {
  var rng = random.new(date)
  usual = Air.drawn(crossing, edit rng)
  shifted = usual.for_migration().columns
  expect shifted.size == usual.columns.size
  for i, column in usual.columns {
    wanted = downwind_of(column, crossing)
    stays = crossing.roosts().any(roost => roost.spot.distance_to(wanted) <= 240.0)
      or not crossing.is_inland(wanted, column.radius * 1.2)
    foot = shifted[i].source
    expect foot.distance_to(if stays { column.source } else { wanted }) < 1e-6
    expect crossing.roosts().all(roost => roost.spot.distance_to(foot) > 240.0)
    for k in 0..32 {
      expect crossing.ground_at(foot + along(F64(k) * 0.2) * column.radius) != :water
    }
  }
}
