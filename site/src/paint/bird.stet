// One hawk. It's drawn far larger than life, so that its bank can be read from a long way off.
import browser
import math { tau }
import ../rules/hawk { Pose }
import ../rules/vector { along }
import ./brush { Pen, fill_oval, fill_polygon, stroke_line }
import ./camera { Camera, Dot }

// The right half of a shape, from front to back, as (across, ahead) in wing lengths.
type Half = List<(F64, F64)>

const silhouette: Half = [
  (0.0, 0.44), (0.07, 0.37), (0.1, 0.22), (0.3, 0.28), (0.52, 0.33), (0.8, 0.28), (1.0, 0.2),
  (0.84, 0.16), (1.02, 0.08), (0.84, 0.05), (0.98, -0.05), (0.8, -0.05), (0.88, -0.16),
  (0.62, -0.19), (0.36, -0.24), (0.11, -0.18), (0.1, -0.27), (0.25, -0.6), (0.12, -0.67),
  (0.0, -0.69),
]

const shoulders: Half = [
  (0.0, 0.2), (0.3, 0.25), (0.52, 0.29), (0.72, 0.22), (0.56, 0.02), (0.3, -0.07), (0.1, -0.06),
  (0.0, -0.28),
]

const tail: Half = [(0.07, -0.28), (0.21, -0.57), (0.0, -0.63)]
const head: Half = [(0.0, 0.44), (0.07, 0.36), (0.08, 0.22), (0.0, 0.12)]

const wing_length = 16.0

pub fn paint_migrant(pen: Pen, camera: Camera, pose: Pose, is_pale: Bool = false) {
  at = camera.see_thing(pose.spot, pose.height, wing_length) else return
  size = max(wing_length * at.scale, 2.5)
  outline = posed(silhouette, pose, camera, Dot { ..at, scale: size })

  // One that's about to pass the camera fades, so that it doesn't fill the screen.
  pen.global_alpha = ((camera.depth_of(pose.spot) - 120.0) / 160.0).clamp(0.0, 1.0)
  stroke_line(pen, outline, "#f6eedb66", min(size * 0.14, 2.0))
  fill_polygon(pen, outline, if is_pale { "#dbe6f5" } else { "#2b2422" })
  if size > 12.0 and not is_pale {
    fill_polygon(pen, posed(shoulders, pose, camera, Dot { ..at, scale: size }), "#54402f")
  }

  pen.global_alpha = 1
}

pub fn paint_player(pen: Pen, camera: Camera, pose: Pose) {
  seen = camera.see(pose.spot, pose.height) else return
  at = Dot { ..seen, scale: max(wing_length * 1.35 * seen.scale, 17.0) }
  outline = posed(silhouette, pose, camera, at)
  stroke_line(pen, outline, "#fffaf0", 3.0)
  fill_polygon(pen, outline, "#53301d")
  fill_polygon(pen, posed(shoulders, pose, camera, at), "#b9783f")
  fill_polygon(pen, posed(tail, pose, camera, at), "#e0582a")
  fill_polygon(pen, posed(head, pose, camera, at), "#f6e7c8")
}

// The player's hawk with its wings folded, from behind.
pub fn paint_standing(pen: Pen, camera: Camera, pose: Pose) {
  at = camera.see(pose.spot, pose.height) else return
  size = max(7.0 * at.scale, 6.0)
  fill_oval(pen, at.x + size * 0.5, at.y, size * 1.2, "#1c3a3055", squash: 0.3)
  body = upright(
    [
      (-0.4, -0.5), (-0.35, 0.3), (-0.8, 1.2), (-0.85, 2.0), (-0.45, 2.5), (-0.4, 3.0), (0.0, 3.25),
      (0.45, 3.1), (0.75, 2.7), (0.42, 2.7), (0.45, 2.45), (0.85, 2.0), (0.8, 1.2), (0.35, 0.3),
      (0.4, -0.5), (-0.4, -0.5),
    ],
    at,
    size,
  )
  stroke_line(pen, body, "#fffaf0", 3.0)
  fill_polygon(pen, body, "#6d4024")
  fill_polygon(pen, body[4..11], "#f0ddb8")
  fill_polygon(pen, [body[0], body[1], body[13], body[14]], "#e0582a")
  fill_oval(pen, at.x + size * 0.2, at.y - size * 2.92, size * 0.1, "#2b2422")
}

fn upright(corners: [(F64, F64)], at: Dot, size: F64) -> List<Dot> {
  corners.map(((x, y)) => Dot { x: at.x + x * size, y: at.y - y * size })
}

// Mirrors a half, raises or lowers its wings, banks it and turns it. Every hawk is shown from a
// little above, even one that's overhead, since edge on it would vanish.
fn posed(half: Half, pose: Pose, camera: Camera, at: Dot) -> List<Dot> {
  facing = along(pose.heading - camera.forward.heading())
  roll = along(pose.bank * 0.42)
  wing_rise = 0.1 - 0.75 * (pose.wingbeat * tau).sin()
  (half + half.reversed().map(((across, ahead)) => (-across, ahead))).map(((across, ahead)) => {
    rise = across.abs() * wing_rise
    (side, up) = (across * roll.y + rise * roll.x, rise * roll.y - across * roll.x)
    (right, away) = (side * facing.y + ahead * facing.x, ahead * facing.y - side * facing.x)
    Dot { x: at.x + right * at.scale, y: at.y - (away * 0.84 + up * 0.42) * at.scale }
  })
}
