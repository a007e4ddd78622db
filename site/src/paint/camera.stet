// Perspective. The camera looks level and its picture is shifted up, like an architect's lens, so
// that the horizon is flat and only a column that really leans is drawn leaning.
import ../rules/blend { mix }
import ../rules/vector { Vector, along, turn_between }

pub data Screen { width: F64, height: F64 }

// A place on the screen. `scale` is how many pixels a meter takes there.
pub data Dot { x: F64, y: F64, scale: F64 = 1.0 }

// A place in the world.
pub data Point { spot: Vector, height: F64 = 0.0 }

// What to look at, from how far, and along which heading.
pub data Shot { spot: Vector, height: F64, distance: F64, heading: F64 = 0.0 }

// The camera trails its subject, so that a circling hawk goes round and the world stays put.
pub fn Shot.follow(edit self, wanted: Shot, seconds: F64) {
  share = 1.0 - (-seconds * 1.1).exp()
  @spot += (wanted.spot - @spot) * share
  @height = mix(@height, wanted.height, share)

  // Turning and zooming follow a hand, so they're quicker.
  quick_share = 1.0 - (-seconds * 4.0).exp()
  @distance = mix(@distance, wanted.distance, quick_share)
  @heading += turn_between(@heading, wanted.heading) * quick_share
}

// The horizon is this far down the screen, and the subject is seen from above at this slope.
const horizon_line = 0.221
const slope = 0.42

// Nothing closer than this many meters is drawn.
const nearest = 60.0

pub data Camera { screen: Screen, eye: Point, forward: Vector, focal_length: F64, horizon: F64 }

pub fn Camera.new(shot: Shot, screen: Screen) -> Camera {
  forward = along(shot.heading)
  focal_length = min(screen.height * 0.95, screen.width * 1.3)
  Camera {
    screen,
    eye: Point {
      spot: shot.spot - forward * shot.distance,
      height: shot.height + shot.distance * slope,
    },
    forward,
    focal_length,
    horizon: screen.height * horizon_line,
  }
}

pub fn Camera.right(self) -> Vector { Vector { x: @forward.y, y: -@forward.x } }
pub fn Camera.depth_of(self, spot: Vector) -> F64 { (spot - @eye.spot).dot(@forward) }

fn Camera.project(self, spot: Vector, height: F64) -> Dot {
  scale = @focal_length / @depth_of(spot)
  Dot {
    x: @screen.width / 2.0 + (spot - @eye.spot).dot(@right()) * scale,
    y: @horizon + (@eye.height - height) * scale,
    scale,
  }
}

// This is none for a place that's behind the camera.
pub fn Camera.see(self, spot: Vector, height: F64) -> Dot? {
  if @depth_of(spot) < nearest { none } else { @project(spot, height) }
}

// This is also none if a thing that reaches `size` meters from the place is off the screen.
pub fn Camera.see_thing(self, spot: Vector, height: F64, size: F64) -> Dot? {
  dot = try @see(spot, height)
  margin = size * dot.scale
  is_shown = -margin < dot.x < @screen.width + margin and -margin < dot.y < @screen.height + margin
  if is_shown { dot } else { none }
}

// The corners of the part of a polygon that's in front of the camera.
pub fn Camera.see_polygon(self, corners: [Point]) -> List<Dot> {
  var dots = List<Dot>()
  for i, corner in corners {
    next = corners[(i + 1) % corners.size]
    (depth, next_depth) = (@depth_of(corner.spot), @depth_of(next.spot))
    if depth >= nearest { dots.push(@project(corner.spot, corner.height)) }
    if (depth >= nearest) != (next_depth >= nearest) {
      share = (nearest - depth) / (next_depth - depth)
      spot = corner.spot + (next.spot - corner.spot) * share
      dots.push(@project(spot, mix(corner.height, next.height, share)))
    }
  }

  dots
}

// Where something as far away as the sun shows. `rise` is its slope above the horizon.
pub fn Camera.see_far(self, heading: F64, rise: F64) -> Dot? {
  @see(@eye.spot + along(heading) * 300.0, @eye.height + rise * 300.0)
}
