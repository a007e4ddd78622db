// A round view from straight above the player. Perspective hides how far off a hawk is, and this
// shows it. It has nothing that the player's hawk couldn't see.
import browser
import math { tau }
import ../rules/crossing { Crossing }
import ../rules/hawk { Pose }
import ../rules/recording { Frame, Recording }
import ../rules/sky { in_sight }
import ../rules/vector { Vector, along }
import ./brush { Pen, fill_oval, fill_polygon, stroke_line }
import ./camera { Dot, Screen }
import ./flock { trail_color }
import ./props { paint_lighthouse }
import ./shores { Outline }

// The meters from its middle to its rim.
const reach = 360.0

// `middle` is where the player is drawn, and `over` is where they are.
data Lens { middle: Dot, over: Vector }

fn Lens.see(self, spot: Vector) -> Dot {
  offset = (spot - @over) * @middle.scale
  Dot { x: @middle.x + offset.x, y: @middle.y - offset.y }
}

// A spot that's out of range is put on the rim, to show which way it lies.
fn Lens.see_within_rim(self, spot: Vector) -> Dot {
  offset = spot - @over
  @see(@over + offset * (reach / max(offset.length(), reach)))
}

// Its middle and its radius on the screen.
pub fn place_overhead(screen: Screen) -> (Dot, F64) {
  radius = min(min(screen.width, screen.height) * 0.2, 120.0)
  (Dot { x: 16.0 + radius, y: screen.height - 16.0 - radius, scale: radius / reach }, radius)
}

pub fn paint_overhead(
  pen: Pen,
  screen: Screen,
  crossing: Crossing,
  land: [Outline],
  recording: Recording,
  now: Frame,
) {
  (middle, radius) = place_overhead(screen)
  lens = Lens { middle, over: now.player.spot }

  pen.save()
  fill_oval(pen, middle.x, middle.y, radius + 1.5, "#ffffff40")
  fill_oval(pen, middle.x, middle.y, radius, "#10344b")
  pen.clip()
  for outline in land {
    fill_polygon(pen, outline.map(point => lens.see(point.spot)), "#1c3533")
  }

  for roost in crossing.roosts() {
    at = lens.see(roost.spot)
    fill_oval(pen, at.x, at.y, 80.0 * middle.scale, "#56584e")
  }

  trail = recording.trail(:player, now, 45.0)
  for i in 1..trail.size {
    pen.global_alpha =
      (if trail[i].is_soaring() { 1.0 } else { 0.5 }) * (1.0 - F64(i) / F64(trail.size))
    stroke_line(
      pen,
      [lens.see(trail[i - 1].spot), lens.see(trail[i].spot)],
      trail_color(trail[i]),
      2.0,
    )
  }

  // The mark overhangs the rim, so it isn't clipped. The hawks are drawn over it.
  pen.restore()
  paint_landfall(pen, lens.see_within_rim(crossing.landfall(now.player.spot)))
  pen.save()
  pen.begin_path()
  pen.arc(middle.x, middle.y, radius, 0, tau)
  pen.clip()
  for pose in in_sight(now.player, now.flock) { paint_sighting(pen, lens, pose) }

  pen.restore()
  paint_dart(pen, middle, now.player.heading, 9.0, "#fffaf0")
  paint_dart(pen, middle, now.player.heading, 5.0, "#e0582a")
  paint_wind(pen, Dot { ..middle, y: middle.y + radius - 22.0 }, crossing.breeze_heading)
  pen.fill_text("FROM ABOVE", middle.x, middle.y - radius + 28.0)
}

// The place that the panel measures to is marked by a lighthouse in a ring.
fn paint_landfall(pen: Pen, at: Dot) {
  fill_oval(pen, at.x, at.y, 10.0, "#8fe3a8")
  fill_oval(pen, at.x, at.y, 8.5, "#0d1d2a")
  paint_lighthouse(pen, Dot { x: at.x, y: at.y + 7.5, scale: 4.2 })
}

// A circling hawk that's beyond the rim is drawn on it, to show which way it lies.
fn paint_sighting(pen: Pen, lens: Lens, pose: Pose) {
  offset = pose.spot - lens.over
  pulled_in = if pose.is_banked() { min(reach * 0.94 / offset.length(), 1.0) } else { 1.0 }
  pen.global_alpha = if pose.is_soaring() { 1.0 } else { 0.55 }
  paint_dart(
    pen,
    lens.see(lens.over + offset * pulled_in),
    pose.heading,
    2.0 + 3.0 * pulled_in,
    trail_color(pose),
  )
}

fn paint_wind(pen: Pen, at: Dot, heading: F64) {
  paint_dart(pen, Dot { ..at, x: at.x + 18.0 }, heading, 7.0, "#c3d3da")
  pen.font = "10px system-ui, sans-serif"
  pen.text_align = :center
  pen.fill_text("WIND", at.x - 8.0, at.y + 3.5)
}

fn paint_dart(pen: Pen, at: Dot, heading: F64, size: F64, color: Str) {
  corners = [along(heading), along(heading + 2.5), along(heading) * -0.4, along(heading - 2.5)]
  fill_polygon(pen, corners.map(it => Dot { x: at.x + it.x * size, y: at.y - it.y * size }), color)
}
