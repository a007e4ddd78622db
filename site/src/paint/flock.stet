// The hawks and their trails. A trail is gold where its hawk climbed without flapping.
import browser
import ../rules/hawk { Pose }
import ../rules/recording { Frame, Recording }
import ../rules/vector { Vector }
import ./bird
import ./brush { Pen, fill_oval, stroke_line }
import ./camera { Camera }

pub fn trail_color(pose: Pose) -> Str {
  if not pose.is_soaring() { "#d5ecff" } else if pose.climb < 2.0 { "#ffe07a" } else { "#ffab1f" }
}

// In a replay the sky is dark, so the hawks are pale, and the player's whole track shows.
pub fn paint_flock(
  pen: Pen,
  camera: Camera,
  recording: Recording,
  now: Frame,
  is_replay: Bool = false,
) {
  for i, pose in now.flock {
    if camera.see_thing(pose.spot, pose.height, 200.0) is none { continue }
    seconds = if pose.is_banked() { 17.0 } else { 8.0 }
    paint_trail(pen, camera, recording.trail(:migrant(i), now, seconds), 2.6)
  }

  paint_shadow(pen, camera, now)
  if is_replay {
    paint_track(pen, camera, recording.trail(:player, now, now.time))
  } else {
    paint_trail(pen, camera, recording.trail(:player, now, 40.0), 3.4)
  }

  for pose in now.flock.sorted_by(pose => -camera.depth_of(pose.spot)) {
    bird.paint_migrant(pen, camera, pose, is_pale: is_replay)
  }
}

// This is painted after the flock and the view from above, so that neither can hide it.
pub fn paint_own_hawk(pen: Pen, camera: Camera, now: Frame) {
  if now.status is :flying | :across {
    bird.paint_player(pen, camera, now.player)
  } else {
    bird.paint_standing(pen, camera, now.player)
  }
}

// `width` is in meters.
fn paint_trail(pen: Pen, camera: Camera, trail: [Pose], width: F64) {
  for i in 1..trail.size {
    from = camera.see(trail[i - 1].spot, trail[i - 1].height) else continue
    to = camera.see(trail[i].spot, trail[i].height) else continue
    weight = if trail[i].is_soaring() { 1.0 } else { 0.45 }
    pen.global_alpha = weight * (1.0 - F64(i) / F64(trail.size)).sqrt()
    stroke_line(
      pen,
      [from, to],
      trail_color(trail[i]),
      (width * weight * to.scale).clamp(0.9, width * weight * 1.6),
    )
  }

  pen.global_alpha = 1
}

fn paint_track(pen: Pen, camera: Camera, track: [Pose]) {
  pen.begin_path()
  var was_seen = false
  for pose in track {
    seen = camera.see(pose.spot, pose.height)
    if seen is some(at) {
      if was_seen { pen.line_to(at.x, at.y) } else { pen.move_to(at.x, at.y) }
    }

    was_seen = seen is not none
  }

  for (color, width) in [("#0a163880", 4.0), ("#8ff0ff", 1.8)] {
    pen.stroke_style = color
    pen.line_width = width
    pen.stroke()
  }
}

// A plumb line and a shadow show what the player is over.
fn paint_shadow(pen: Pen, camera: Camera, now: Frame) {
  if now.status != :flying { return }
  hawk = camera.see(now.player.spot, now.player.height) else return
  foot = camera.see(now.player.spot, 0.0) else return
  stroke_line(pen, [hawk, foot], "#ffffff30", 1.0)
  fill_oval(pen, foot.x, foot.y, 15.0 * foot.scale, "#10202855", squash: 0.35)
}

test "a trail is gold for a climb, unless the hawk flapped for it" {
  gliding = Pose { spot: Vector {}, height: 100.0, climb: -1.4 }
  expect trail_color(Pose { ..gliding, climb: 3.0 }) == "#ffab1f"
  expect trail_color(Pose { ..gliding, climb: 3.0, wingbeat: 0.5 }) == trail_color(gliding)
}
