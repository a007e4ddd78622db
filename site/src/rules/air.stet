// The rising air, which nobody can see. package.stet lists the few modules that may read it.
import random { Rng }
import ./blend { mix, pick, ramp }
import ./crossing { Crossing }
import ./vector { Vector, along }

// Times are in the hawks' seconds. The flock sets out before the player does, at `dawn`.
pub const dawn = -240.0
const afternoon = 1200.0
pub const dusk = 3600.0

// The meters that a migration's column stands downwind, for each minute that it starts after 20:00.
const shift_per_minute = 15.0

// The meters a second at which a column's head goes up. The wind has that long to push it over.
const rise_speed = 3.6

// The ground at `source` gives off warm air from the time `start`, for `life` seconds. `strength`
// is how fast the core rises at its best, in meters a second, and `top` is the height where it
// stops.
pub data Column { source: Vector, radius: F64, strength: F64, top: F64, start: F64, life: F64 }
  where radius > 0.0 and top > 0.0

spec fn is_finite(vector: Vector) -> Bool { vector.x.is_finite() and vector.y.is_finite() }

// The middle of the column at this height.
pub fn Column.core_at(self, height: F64, wind: Vector) -> Vector {
  // However it leans, it stands on its source.
  claim if height == 0.0 and is_finite(@source) and is_finite(wind) { result == @source }

  @source + wind * (height / rise_speed)
}

// How fast the core rises at this height. The air there left the ground a while ago, so a column
// dies from the bottom up, and a hawk that arrives under a climbing flock may find nothing.
pub fn Column.strength_at(self, height: F64, time: F64) -> F64 {
  age = time - @start - height / rise_speed
  @strength * ramp(age, 0.0, 40.0) * ramp(age, @life, @life - 90.0)
    * ramp(height, @top, @top - 120.0)
}

pub fn Column.radius_at(self, height: F64) -> F64 {
  claim if height == 0.0 { result == @radius }

  @radius * (1.0 + 0.25 * height / @top)
}

// Whether any of its air is on the way up.
pub fn Column.is_alive(self, time: F64) -> Bool {
  @start < time < @start + @life + @top / rise_speed
}

spec fn Column.misses(self, spot: Vector, height: F64, wind: Vector) -> Bool {
  spot.distance_to(@core_at(height, wind)) / @radius_at(height) >= 1.0
}

fn Column.lift_at(self, spot: Vector, height: F64, time: F64, wind: Vector) -> F64 {
  off_center = spot.distance_to(@core_at(height, wind)) / @radius_at(height)
  if off_center >= 1.0 { return 0.0 }
  @strength_at(height, time) * (1.0 - off_center * off_center).powi(2)
}

// One date's columns.
pub type Air {
  pub readonly crossing: Crossing,
  pub readonly wind: Vector,
  // This is private because package.stet can limit a call, and not a field.
  columns: List<Column> = [],
}
  // No rising column starts over water.
  claim every column in @columns { @crossing.ground_at(column.source) != :water }
  // Nor does one start on a beach, where the edge of its foot would be wet.
  claim every column in @columns { @crossing.is_inland(column.source, column.radius * 1.2) }
  // The columns lean with the same wind that carries the hawks.
  claim identical(@wind, @crossing.wind())

pub fn Air.still(crossing: Crossing) -> Air { Air { crossing, wind: crossing.wind() } }

pub fn Air.all_columns(self) -> [Column] { @columns }

// Adds a column, unless its foot would touch the water.
pub fn Air.add(edit self, column: Column) -> Bool {
  claim result == @crossing.is_inland(column.source, column.radius * 1.2)
  claim @columns.size == old @columns.size + (if result { 1 } else { 0 })

  if not @crossing.is_inland(column.source, column.radius * 1.2) { return false }
  @columns.push(column)
  true
}

// This has its own figure, so that it can judge `is_clear_of_roosts`.
spec fn is_far_from_roosts(spot: Vector, crossing: Crossing) -> Bool {
  every roost in crossing.roosts() { roost.spot.distance_to(spot) > 240.0 }
}

// A migration's air, in which the columns that start after 20:00 are weaker, and stand downwind.
pub fn Air.for_migration(self) -> Air {
  // Each column keeps its size and its life, and an early one keeps its place and strength too.
  claim result.crossing == @crossing and result.columns.size == @columns.size
  claim every i, column in @columns {
    identical(
      Column { ..result.columns[i], source: column.source, strength: column.strength },
      column,
    ) and (column.start > 1200.0 or identical(result.columns[i], column))
  }

  // A late one is shifted, unless that would put it beside a roost or wet its foot.
  claim every i, column in @columns {
    spot = column.source + along(@crossing.breeze_heading) * ((column.start - 1200.0) / 60.0 * 15.0)
    has_room =
      is_far_from_roosts(spot, @crossing) and @crossing.is_inland(spot, column.radius * 1.2)
    identical(
      result.columns[i].source,
      if column.start > 1200.0 and has_room { spot } else { column.source },
    )
  }

  // However they're shifted, none is brought to where a circling hawk would land by mistake.
  claim every i, column in @columns {
    if is_far_from_roosts(column.source, @crossing) {
      is_far_from_roosts(result.columns[i].source, @crossing)
    }
  }

  Air { ..self, columns: @columns.map(column => column.in_migration(@crossing)) }
}

fn Column.in_migration(self, crossing: Crossing) -> Column {
  if @start > afternoon {
    Column {
      ..self,
      source: @afternoon_source(crossing),
      strength: @strength * mix(1.0, 0.6, ramp(@start, afternoon, dusk)),
    }
  } else {
    self
  }
}

// A column stays where it was, rather than stand beside a roost or get its foot wet.
fn Column.afternoon_source(self, crossing: Crossing) -> Vector {
  spot = @source + along(crossing.breeze_heading) * ((@start - afternoon) / 60.0 * shift_per_minute)
  if is_clear_of_roosts(spot, crossing) and crossing.is_inland(spot, @radius * 1.2) {
    spot
  } else {
    @source
  }
}

// A hawk that circled low beside a crag would land on it by mistake.
fn is_clear_of_roosts(spot: Vector, crossing: Crossing) -> Bool {
  crossing.roosts().all(roost => roost.spot.distance_to(spot) > 240.0)
}

// How fast the air rises here, in meters a second.
pub fn Air.lift_at(self, spot: Vector, height: F64, time: F64) -> F64 {
  // Air rises only inside a column, so the sea has no lift of its own.
  claim if every column in @columns { column.misses(spot, height, @wind) } { result == 0.0 }

  var lift = 0.0
  for column in @columns {
    if column.is_alive(time) { lift = max(lift, column.lift_at(spot, height, time, @wind)) }
  }

  lift
}

// The land is split into districts, each of which sends up one column after another. That keeps
// the air from having all of its lift in one corner. The columns are taller toward the cape.
pub fn Air.drawn(crossing: Crossing, edit rng: Rng) -> Air {
  claim result.crossing == crossing

  var air = Air.still(crossing)
  for row in 0..4 {
    for side in [-1.0, 1.0] {
      air.warm(
        Vector { x: side * 400.0, y: 600.0 + F64(row) * 590.0 },
        460.0 + F64(row) * 115.0,
        edit rng,
      )
    }
  }

  if crossing.has_island {
    for side in [-1.0, 1.0] {
      air.warm(crossing.island_center() + Vector { x: side * 220.0 }, 720.0, edit rng)
    }
  }

  air
}

fn Air.warm(edit self, district: Vector, top: F64, edit rng: Rng) {
  claim @crossing == old @crossing

  var start = dawn - pick(edit rng, 100.0, 500.0)
  while start < dusk {
    column = Column {
      source: district
        + Vector { x: pick(edit rng, -300.0, 300.0), y: pick(edit rng, -220.0, 220.0) },
      radius: pick(edit rng, 130.0, 165.0),
      strength: pick(edit rng, 5.0, 6.6),
      top: top + pick(edit rng, -40.0, 40.0),
      start,
      life: pick(edit rng, 400.0, 600.0),
    }

    is_clear = is_clear_of_roosts(column.source, @crossing)
    start += if is_clear and @add(column) { column.life + pick(edit rng, -40.0, 80.0) } else { 5.0 }
  }
}
