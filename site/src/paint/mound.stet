// Mountains and crags, as cones with a few flat sides.
import math { tau }
import random { Rng }
import ../rules/blend { pick }
import ../rules/vector { Vector, along }
import ./backdrop { haze, haze_at, sun_heading }
import ./brush { Color, Pen, fill_polygon, rgb, stroke_line }
import ./camera { Camera, Dot, Point }

const sides = 8
const shade = rgb(52.0, 66.0, 92.0)

data Facet { corners: List<Point>, color: Color }

pub type Mound { pub readonly spot: Vector, size: F64, facets: List<Facet>, cap: List<Point> }

// `taper` is the width of its top, as a share of its foot's.
pub fn Mound.new(
  spot: Vector,
  radius: F64,
  height: F64,
  taper: F64,
  color: Color,
  edit rng: Rng,
) -> Mound {
  spokes = List.filled_by(
    sides,
    i => along(tau * (F64(i) + rng.float() * 0.7) / F64(sides))
      * (radius * pick(edit rng, 0.8, 1.15)),
  )
  cap = spokes.map(spoke => Point { spot: spot + spoke * taper, height })
  facets = List.filled_by(sides, i => {
    next = (i + 1) % sides
    outward = along((spokes[i] + spokes[next]).heading())

    // The light is moved round to the side, or every face that's in view would be dark.
    darkness = 0.3 - 0.3 * outward.dot(along(sun_heading - 1.1))
    corners: List<Point> = [
      Point { spot: spot + spokes[i] },
      Point { spot: spot + spokes[next] },
      cap[next],
      cap[i],
    ]
    Facet { corners, color: color.toward(shade, darkness) }
  })

  Mound { spot, size: max(radius * 2.0, height * 1.5), facets, cap }
}

pub fn Mound.paint(self, pen: Pen, camera: Camera) {
  if camera.see_thing(@spot, 0.0, @size) is none { return }
  mist = haze_at(camera.depth_of(@spot))
  for facet in @facets {
    dots = camera.see_polygon(facet.corners)
    if not faces_camera(dots) { continue }
    color = facet.color.toward(haze, mist).css()
    fill_polygon(pen, dots, color)

    // This hides the seams between facets.
    stroke_line(pen, dots, color, 0.7)
  }

  if camera.eye.height > @cap[0].height {
    fill_polygon(pen, camera.see_polygon(@cap), rgb(104.0, 138.0, 82.0).toward(haze, mist).css())
  }
}

// A facet's corners go clockwise on the screen only when its outside is toward the camera.
fn faces_camera(dots: [Dot]) -> Bool {
  [a, b, c, ..] = dots else return false
  (b.x - a.x) * (c.y - a.y) > (b.y - a.y) * (c.x - a.x)
}
