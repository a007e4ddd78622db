import ../rules/crossing { Crossing }
import ./camera { Screen, Shot }

const sample = Column {
  source: Vector { y: 1000.0 },
  radius: 150.0,
  strength: 6.0,
  top: 800.0,
  start: 0.0,
  life: 500.0,
}

// How well the air shows round a hawk in the core, when the camera is on that hawk.
fn opacity_round_hawk(crossing: Crossing, height: F64, distance: F64, heading: F64) -> F64 {
  shot = Shot { spot: sample.core_at(height, crossing.wind()), height, distance, heading }
  opacity_of(sample, height, crossing.wind(), Camera(shot, Screen { width: 1280.0, height: 800.0 }))
}

test "the column that a hawk is high in still shows from close by, looking downwind" {
  expect opacity_round_hawk(:narrows, 450.0, 500.0, -1.5) > 0.0
}

test "the air round the hawk shows from any view that the replay allows" (
  crossing: Crossing,
  height: u8,
  further: u8,
  heading: i8,
) {
  distance = 500.0 + F64(further) * 11.0
  expect opacity_round_hawk(crossing, F64(height) * 3.0, distance, F64(heading) / 40.0) > 0.5
}
