// The air made visible, which only the replay may draw.
import browser
import math { tau }
import ../rules/air { Air, Column }
import ../rules/hawk { Pose }
import ../rules/vector { Vector, along }
import ./brush { Pen, glow, rgb, stroke_line }
import ./camera { Camera }

const ember = rgb(255.0, 140.0, 50.0)

// The meters between a column's rings, and the lift at which they're brightest.
const ring_gap = 36.0
const brightest_lift = 6.6

pub fn paint_air(pen: Pen, camera: Camera, air: Air, time: F64) {
  pen.save()
  pen.global_composite_operation = :lighter
  for column in air.all_columns() {
    if not column.is_alive(time) { continue }
    paint_rings(pen, camera, column, air.wind, time)
    paint_sparks(pen, camera, column, air.wind, time)
  }

  pen.restore()
}

// Air that's close to the camera fades, or it would hide all the rest.
fn opacity_of(column: Column, height: F64, wind: Vector, camera: Camera) -> F64 {
  ((camera.depth_of(column.core_at(height, wind)) - 250.0) / 450.0).clamp(0.0, 1.0)
}

// Each ring is the edge of the lift at its height.
fn paint_rings(pen: Pen, camera: Camera, column: Column, wind: Vector, time: F64) {
  pen.stroke_style = "#ffb86134"
  pen.line_width = 1
  for ring in 0..(column.top / ring_gap).to_int_clamped() {
    height = F64(ring) * ring_gap
    strength = column.strength_at(height, time) / brightest_lift
    opacity = opacity_of(column, height, wind, camera)
    if strength == 0.0 or opacity == 0.0 { continue }
    core = column.core_at(height, wind)
    at = camera.see_thing(core, height, column.radius_at(height)) else continue
    radius = column.radius_at(height) * at.scale
    squash = (camera.eye.height - height).abs() / camera.depth_of(core)
    pen.global_alpha = strength * opacity
    glow(pen, at, radius, ember, 0.17, squash: 0.55)
    pen.begin_path()
    pen.ellipse(at.x, at.y, radius, radius * squash, 0, 0, tau)
    pen.stroke()
  }
}

// Sparks ride up the column, fastest in the core.
fn paint_sparks(pen: Pen, camera: Camera, column: Column, wind: Vector, time: F64) {
  for i in 0..60 {
    off_center = F64(i) / 75.0
    speed = column.strength * (1.0 - off_center * off_center).powi(2)
    height = (F64(i * i) * 37.0 + time * speed).floor_mod(column.top)
    aside = along(F64(i) * 2.4) * (off_center * column.radius_at(height))
    tip = height + speed * 3.5
    from = camera.see_thing(column.core_at(height, wind) + aside, height, 30.0) else continue
    to = camera.see(column.core_at(tip, wind) + aside, tip) else continue
    pen.global_alpha =
      column.strength_at(height, time) / brightest_lift * opacity_of(column, height, wind, camera)
    stroke_line(pen, [from, to], "#ffdca0a0", min(2.4 * from.scale, 2.0))
  }
}

// Rings a hawk that's circling in nothing.
pub fn paint_mistake(pen: Pen, camera: Camera, pose: Pose) {
  at = camera.see_thing(pose.spot, pose.height, 30.0) else return
  pen.stroke_style = "#ff7fb0"
  pen.line_width = 1.5
  pen.begin_path()
  pen.arc(at.x, at.y, (22.0 * at.scale).clamp(6.0, 40.0), 0, tau)
  pen.stroke()
}
