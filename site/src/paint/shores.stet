// The outlines of the land, taken from the same shores that the rules use.
import math { tau }
import ../rules/crossing { Crossing, near_shore }
import ../rules/vector { Vector, along }
import ./camera { Point }

pub type Outline = List<Point>

// Each piece of land, grown by `margin` meters.
pub fn outlines(crossing: Crossing, margin: F64) -> List<Outline> {
  var pieces: List<Outline> = [
    coast(x => near_shore(x) + margin, -200_000.0),
    coast(x => crossing.far_shore(x) - margin, 200_000.0),
  ]
  if crossing.has_island {
    pieces.push(List.filled_by(90, i => {
      heading = tau * F64(i) / 90.0
      Point { spot: crossing.island_shore(heading) + along(heading) * margin }
    }))
  }

  pieces
}

// The points are closest together in the middle, where the hawks fly.
fn coast(shore: fn(F64) -> F64, inland: F64) -> Outline {
  var points = List<Point>()
  for i in -150..=150 {
    x = F64(i) * 28.0 + (F64(i) / 150.0).powi(7) * 20_000.0
    points.push(Point { spot: Vector { x, y: shore(x) } })
  }

  points.push(Point { spot: Vector { x: 150_000.0, y: inland } })
  points.push(Point { spot: Vector { x: -150_000.0, y: inland } })
  points
}

test "the shore that's drawn is where the rules' land meets their water" {
  crossing = each(Crossing.all)
  (margin, is_water) = each((-1.0, false), (1.0, true))
  for outline in outlines(crossing, margin) {
    for point in outline.filter(point => point.spot.x.abs() < 30_000.0) {
      expect (crossing.ground_at(point.spot) == :water) == is_water
    }
  }
}
