// Everything that doesn't move. It's the same on every date, so none of it is a clue to the air.
import browser
import random { Rng }
import ../rules/blend { mix, pick, ramp }
import ../rules/crossing { Crossing, Roost, cape }
import ../rules/vector { Vector, along }
import ./backdrop
import ./brush { Pen, rgb }
import ./camera { Camera }
import ./land { Land }
import ./mound { Mound }
import ./props { Kind, Prop }

const rock = rgb(205.0, 180.0, 146.0)
const mountain = rgb(104.0, 122.0, 150.0)

data Landmark { mound: Mound, trees: List<Prop> = [] }

pub type Scenery { land: Land, props: List<Prop>, landmarks: List<Landmark> }

pub fn Scenery.new(crossing: Crossing) -> Scenery {
  var rng = random.new(5)
  far_side = crossing.lighthouse()
  var props = countryside(Vector { y: 900.0 }, 1900.0, 90, edit rng)
    + countryside(far_side + Vector { y: 200.0 }, 1300.0, 40, edit rng)
    + countryside(crossing.island_center(), 550.0, 8, edit rng)
  props.retain(prop => crossing.is_inland(prop.spot, 60.0))
  for spot in [cape - Vector { y: 100.0 }, crossing.landfall(cape), far_side] {
    props.push(Prop { kind: :lighthouse, spot: spot + Vector { y: 50.0 }, size: 34.0 })
  }

  var landmarks = mountains(crossing, edit rng)
  for roost in crossing.roosts() { landmarks += crag(roost, edit rng) }
  Scenery {
    land: Land(crossing),
    props: (props + boats(crossing, edit rng)).sorted_by(prop => -prop.spot.y),
    landmarks,
  }
}

fn near(spot: Vector, reach: F64, edit rng: Rng) -> Vector {
  spot + Vector { x: pick(edit rng, -reach, reach), y: pick(edit rng, -reach, reach) }
}

// Woods, with a village for every few of them.
fn countryside(middle: Vector, reach: F64, clumps: Int, edit rng: Rng) -> List<Prop> {
  var props = List<Prop>()
  for clump in 0..clumps {
    center = near(middle, reach, edit rng)
    kinds: List<Kind> = match clump % 7 {
      0 => [:house, :house, :oak]
      1 | 2 => [:pine, :pine, :oak]
      else => [:oak, :oak, :oak, :beech]
    }

    for _ in 0..rng.between(6, 22) {
      spot = near(near(center, 60.0, edit rng), 50.0, edit rng)
      props.push(Prop { kind: kinds[rng.below(kinds.size)], spot, size: pick(edit rng, 7.0, 12.0) })
    }
  }

  props
}

fn boats(crossing: Crossing, edit rng: Rng) -> List<Prop> {
  spots = List.filled_by(26, _ => Vector {
    x: pick(edit rng, -2200.0, 2200.0),
    y: cape.y + rng.float() * crossing.width,
  })

  spots
    .filter(spot => crossing.ground_at(spot) == :water)
    .map(spot => Prop { kind: :boat, spot, size: 15.0 })
}

fn mountains(crossing: Crossing, edit rng: Rng) -> List<Landmark> {
  List.filled_by(56, i => {
    x = F64(i - 28) * 420.0 + pick(edit rng, -200.0, 200.0)
    radius = pick(edit rng, 600.0, 1900.0)
    spot = Vector { x, y: crossing.far_shore(x) + 500.0 + radius * 2.2 }
    Landmark {
      mound: Mound(spot, radius, radius * pick(edit rng, 0.45, 0.75), 0.0, mountain, edit rng),
    }
  })
}

// A pillar with pines on top, and lesser rocks at its foot.
fn crag(roost: Roost, edit rng: Rng) -> List<Landmark> {
  trees = [-0.9, 1.0, -1.5, 1.7].map(heading => Prop {
    kind: :pine,
    spot: roost.spot + along(heading) * 29.0,
    size: pick(edit rng, 8.0, 12.0),
    height: roost.height,
  })

  var rocks: List<Landmark> = [
    Landmark { mound: Mound(roost.spot, 78.0, roost.height, 0.55, rock, edit rng), trees },
  ]
  for (heading, share) in [(-1.7, 0.7), (1.4, 0.5), (2.6, 0.3)] {
    spot = roost.spot + along(heading) * 72.0
    rocks.push(Landmark { mound: Mound(spot, 44.0, roost.height * share, 0.45, rock, edit rng) })
  }

  rocks
}

// A crag fades if it's nearer to the camera than `clear_depth` meters.
pub fn Scenery.paint(self, pen: Pen, camera: Camera, time: F64, clear_depth: F64? = none) {
  backdrop.paint_sky(pen, camera)
  backdrop.paint_sea(pen, camera, time)
  @land.paint(pen, camera)
  for prop in @props { prop.paint(pen, camera) }
  backdrop.paint_haze(pen, camera)
  for landmark in @landmarks.sorted_by(it => -camera.depth_of(it.mound.spot)) {
    if clear_depth is some(clear) {
      pen.global_alpha =
        mix(0.2, 1.0, ramp(camera.depth_of(landmark.mound.spot), clear - 50.0, clear))
    }

    landmark.mound.paint(pen, camera)
    for tree in landmark.trees { tree.paint(pen, camera) }
  }

  pen.global_alpha = 1
}
