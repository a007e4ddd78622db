// The three straits laid end to end, for a small map on which the migration runs from left to
// right.
import math { tau }
import ./crossing { Crossing, cape, near_shore }
import ./vector { Vector }

// The map shows this many meters to each side of the route, and of land before and after a strait.
const reach = 1400.0
const margin = 600.0
const meters_per_unit = 80.0

pub const width = (margin + Crossing.all.sum(length_of)) / meters_per_unit
pub const height = 2.0 * reach / meters_per_unit

fn length_of(crossing: Crossing) -> F64 { cape.y + crossing.width + margin }

// Where a spot is on the map. One that's beyond its crossing's part is put on the edge of that.
pub fn place(crossing: Crossing, spot: Vector) -> Vector {
  start = margin + Crossing.all[..Int(crossing)].sum(length_of)
  Vector {
    x: ((start + spot.y.clamp(-margin / 2.0, length_of(crossing))) / meters_per_unit).round_to(1),
    y: ((reach + spot.x.clamp(-reach, reach)) / meters_per_unit).round_to(1),
  }
}

// The strait as an SVG path, with a hole in it for any island.
pub fn water(crossing: Crossing) -> Text {
  xs = List.filled_by(41, i => F64(i - 20) * reach / 20.0)
  near = xs.map(x => Vector { x, y: near_shore(x) })
  far = xs.reversed().map(x => Vector { x, y: crossing.far_shore(x) })
  strait = outline(crossing, near + far)
  if not crossing.has_island { return strait }
  strait + outline(crossing, List.filled_by(24, i => crossing.island_shore(tau * F64(i) / 24.0)))
}

fn outline(crossing: Crossing, spots: [Vector]) -> Text {
  corners = spots.map(spot => place(crossing, spot)).map(at => "{at.x} {at.y}")
  "M{corners.join("L")}Z"
}

test "the crossings follow each other, and the hawk's right is down the map" {
  expect Crossing.all.map(crossing => place(crossing, Vector {}).x) == [7.5, 90.0, 185.0]
  expect place(:skerry, Vector { x: 400.0, y: 10200.0 }) == Vector { x: 312.5, y: 22.5 }
  expect width == 320.0 and height == 35.0
}

test "a hawk that has strayed is still on the map" {
  expect place(:sound, Vector { x: -9000.0, y: -9000.0 }) == Vector { x: 3.8, y: 0.0 }
  expect place(:skerry, Vector { x: 9000.0, y: 20000.0 }) == Vector { x: width, y: height }
}
