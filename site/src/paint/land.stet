// The flat land: its shallows, beaches and fields.
import browser
import random { Rng }
import ../rules/crossing { Crossing, cape }
import ../rules/vector { Vector, along }
import ./brush { Pen, fill_polygon, trace_line }
import ./camera { Camera, Point }
import ./shores { Outline, outlines }

data Patch { outline: Outline, color: Text }

pub type Land { coast: List<Patch>, grass: List<Outline>, fields: List<Patch> }

const crops: List<Text> = [
  "#547f52", "#608856", "#4b774f", "#6b8f59", "#7a935c", "#588459", "#85905e",
]

const field_size = 190.0

pub fn Land.new(crossing: Crossing) -> Land {
  var coast = List<Patch>()
  for (margin, color) in [
    (300.0, "#1b6e88"), (170.0, "#298595"), (75.0, "#4ba5a6"), (16.0, "#d9efe8"), (0.0, "#e3d3a4"),
  ] {
    for outline in outlines(crossing, margin) { coast.push(Patch { outline, color }) }
  }

  var rng = random.new(1)
  var fields = farmland(Vector { y: 400.0 }, 16, edit rng)
    + farmland(cape + Vector { y: crossing.width + 600.0 }, 13, edit rng)
  if crossing.has_island { fields += farmland(crossing.island_center(), 5, edit rng) }
  fields.retain(field => field.outline.any(corner => crossing.ground_at(corner.spot) != :water))
  Land { coast, grass: outlines(crossing, -42.0), fields }
}

// A patchwork that reaches `reach` fields from its middle.
fn farmland(middle: Vector, reach: Int, edit rng: Rng) -> List<Patch> {
  var fields = List<Patch>()
  for row in -reach..reach {
    for column in -reach..reach {
      // The gap between fields is their hedge.
      corners = [(0.02, 0.02), (0.98, 0.02), (0.98, 0.98), (0.02, 0.98)]
      outline =
        corners.map(((x, y)) => Point { spot: middle + bend(F64(column) + x, F64(row) + y) })
      fields.push(Patch { outline, color: crops[rng.below(crops.size)] })
    }
  }

  fields
}

// Turns and warps the grid, so that no two fields have the same shape.
fn bend(column: F64, row: F64) -> Vector {
  across = column + 0.3 * (column * 1.9).sin() + 0.45 * (row * 0.6).sin()
  ahead = row + 0.3 * (row * 2.3).sin() + 0.5 * (column * 0.5).sin()
  (along(2.0) * across + along(0.43) * ahead) * field_size
}

pub fn Land.paint(self, pen: Pen, camera: Camera) {
  for band in @coast {
    fill_polygon(pen, camera.see_polygon(band.outline), band.color)
  }

  pen.save()
  pen.begin_path()
  for outline in @grass { trace_line(pen, camera.see_polygon(outline)) }
  pen.fill_style = "#41694a"
  pen.fill()
  pen.clip()
  for field in @fields {
    if camera.see_thing(field.outline[0].spot, 0.0, field_size * 3.0) is none { continue }
    fill_polygon(pen, camera.see_polygon(field.outline), field.color)
  }

  pen.restore()
}
