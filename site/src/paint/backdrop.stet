// The sky, the sea and the haze. The only clouds are cirrus, since any other would give lift away.
import browser
import random
import ../rules/blend { pick }
import ../rules/vector { Vector }
import ./brush { Color, Pen, fill_oval, glow, rgb }
import ./camera { Camera }

pub const haze = rgb(205.0, 220.0, 222.0)
pub const sun_heading = -0.42
const sunlight = rgb(255.0, 240.0, 205.0)

// How much of a thing's color the haze replaces at this distance.
pub fn haze_at(depth: F64) -> F64 { 1.0 - (-depth / 11000.0).exp() }

pub fn paint_sky(pen: Pen, camera: Camera) {
  sky = pen.create_linear_gradient(0, 0, 0, camera.horizon)
  sky.add_color_stop(0, "#5b9bc9")
  sky.add_color_stop(0.55, "#a9cbdd")
  sky.add_color_stop(0.9, "#f5e6cc")
  sky.add_color_stop(1, haze.css())
  pen.fill_style = sky
  pen.fill_rect(0, 0, camera.screen.width, camera.horizon + 1.0)

  var rng = random.new(3)
  for _ in 0..46 {
    (heading, rise, size) = (pick(edit rng, -3.2, 3.2), pick(edit rng, 0.07, 0.4), rng.float())
    wisp = camera.see_far(heading, rise) else continue
    glow(pen, wisp, camera.focal_length * (0.14 + size * 0.26), sunlight, 0.5, squash: 0.05)
  }

  sun = camera.see_far(sun_heading, 0.115) else return
  glow(pen, sun, camera.focal_length * 0.36, sunlight, 0.95)
  fill_oval(pen, sun.x, sun.y, camera.focal_length * 0.022, "#fffdf4")
}

pub fn paint_sea(pen: Pen, camera: Camera, time: F64) {
  pen.fill_style = "#14607f"
  pen.fill_rect(0, camera.horizon, camera.screen.width, camera.screen.height)
  if camera.see_far(sun_heading, -0.2) is some(sheen) {
    glow(pen, sheen, camera.focal_length * 0.45, sunlight, 0.4, squash: 0.5)
  }

  paint_waves(pen, camera, time)
}

// Each square of sea has one wave, which comes and goes. They're what shows a glide's speed.
fn paint_waves(pen: Pen, camera: Camera, time: F64) {
  spacing = 130.0
  middle = (camera.eye.spot + camera.forward * (1500.0 + camera.eye.height)) / spacing
  (middle_column, middle_row) = (middle.x.to_int_clamped(), middle.y.to_int_clamped())
  pen.fill_style = "#e8f6f6"
  for row in middle_row - 16..=middle_row + 16 {
    for column in middle_column - 16..=middle_column + 16 {
      square = Vector { x: F64(column) + scatter(column, row), y: F64(row) + scatter(row, column) }
      wave = camera.see_thing(square * spacing, 0.0, 30.0) else continue
      swell = (time * 0.3 + scatter(row + 7, column) * 40.0).sin() * 0.5 + 0.5
      length = (14.0 + 34.0 * swell) * wave.scale
      pen.global_alpha = swell * 0.6 * max(1.0 - square.distance_to(middle) / 16.0, 0.0).sqrt()
      pen.fill_rect(wave.x - length / 2.0, wave.y, length, 2.6 * wave.scale)
    }
  }

  pen.global_alpha = 1
}

// A number from 0 to 1 that looks random, and is always the same for the same square.
fn scatter(a: Int, b: Int) -> F64 {
  ((F64(a) * 12.9898 + F64(b) * 78.233).sin() * 43758.5453).floor_mod(1.0)
}

// On flat ground, distance depends only on how far down the screen a thing is.
pub fn paint_haze(pen: Pen, camera: Camera) {
  drop = camera.screen.height - camera.horizon
  veil = pen.create_linear_gradient(0, camera.horizon, 0, camera.screen.height)
  for share in [0.001, 0.02, 0.05, 0.1, 0.17, 0.3, 0.55, 1.0] {
    depth = camera.eye.height * camera.focal_length / (drop * share)
    veil.add_color_stop(share, haze.css(opacity: haze_at(depth)))
  }

  pen.fill_style = veil
  pen.fill_rect(0, camera.horizon - 1.0, camera.screen.width, drop + 1.0)
}

// `darkness` is from 0 to 1.
pub fn paint_night(pen: Pen, camera: Camera, darkness: F64) {
  if darkness == 0.0 { return }
  pen.fill_style = rgb(10.0, 22.0, 56.0).css(opacity: darkness * 0.66)
  pen.fill_rect(0, 0, camera.screen.width, camera.screen.height)
}
