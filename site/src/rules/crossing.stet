// The map: a cape, a strait and a far shore. Everything here is in plain sight of every hawk.
import json { Json }
import math { tau }
import ./vector { Vector, along }

// `width` is the meters from the tip of the cape to the far shore, and `breeze` is in meters a
// second, toward the heading `breeze_heading`.
pub table Crossing | title: Str | width: F64 | breeze: F64 | breeze_heading: F64
    | has_island: Bool {
  sound   | "The Sound"   | 3200.0 | 1.2 | 0.7  | false
  narrows | "The Narrows" | 4200.0 | 2.2 | -1.5 | false
  skerry  | "The Skerry"  | 7400.0 | 2.0 | 2.1  | true
}

pub Crossing is Json

pub type Ground = mainland | island | far_shore | water

// A wooded crag, whose top is `height` meters up.
pub data Roost { spot: Vector, height: F64 }

pub const cape = Vector { y: 2800.0 }
pub const home_roost = Roost { spot: Vector {}, height: 210.0 }
const cape_roost = Roost { spot: Vector { x: -330.0, y: 2150.0 }, height: 120.0 }
pub const island_radius = 620.0

// Where a hawk comes in when it flies on from the crossing before.
pub const onward_spot = Vector { y: 200.0 }

// The y of the mainland's shore, which falls back on both sides of the cape.
pub fn near_shore(x: F64) -> F64 { cape.y - sweep(x, 900.0) * 1.5 - coves(x) }

pub fn Crossing.far_shore(self, x: F64) -> F64 {
  cape.y + @width + sweep(x, 1500.0) * 0.45 + coves(x * 0.7)
}

// A curve that's round within about `bend` meters of x = 0, and straight further out.
fn sweep(x: F64, bend: F64) -> F64 { (x * x + bend * bend).sqrt() - bend }

// How far the sea bites into a shore. It's nothing at x = 0, so the strait is narrowest there.
fn coves(x: F64) -> F64 {
  bays = 1.0 - (x / 170.0 + (x / 410.0).sin().powi(2)).cos()
  inlets = 1.0 - (x / 53.0).cos()
  bays * 75.0 + inlets * 18.0
}

pub fn Crossing.island_center(self) -> Vector { Vector { y: cape.y + @width * 0.5 } }

// The point of the island's shore that lies at this heading from its center.
pub fn Crossing.island_shore(self, heading: F64) -> Vector {
  @island_center() + along(heading) * island_reach(heading)
}

fn island_reach(heading: F64) -> F64 {
  island_radius + 60.0 * (heading * 3.0).sin() + 25.0 * (heading * 7.0).sin()
}

pub fn Crossing.ground_at(self, spot: Vector) -> Ground {
  if spot.y <= near_shore(spot.x) { return :mainland }
  if spot.y >= @far_shore(spot.x) { return :far_shore }
  offset = spot - @island_center()
  if @has_island and offset.length() <= island_reach(offset.heading()) { :island } else { :water }
}

// Whether there's land at this spot, and at sixteen points on a circle round it.
pub fn Crossing.is_inland(self, spot: Vector, radius: F64) -> Bool {
  claim if result { @ground_at(spot) != :water }
  claim if result {
    every i in 0..16 {
      @ground_at(spot + along(tau * F64(i) / 16.0) * radius) != :water
    }
  }

  for i in 0..16 {
    if @ground_at(spot + along(tau * F64(i) / 16.0) * radius) == :water { return false }
  }

  @ground_at(spot) != :water
}

pub fn Crossing.wind(self) -> Vector { along(@breeze_heading) * @breeze }

pub fn Crossing.roosts(self) -> List<Roost> {
  if not @has_island { return [home_roost, cape_roost] }
  spot = @island_center() + Vector { x: 260.0, y: -330.0 }
  [home_roost, cape_roost, Roost { spot, height: 120.0 }]
}

pub fn Crossing.is_island_next(self, from: Vector) -> Bool {
  @has_island and from.y < @island_center().y - island_radius
}

pub type Side = ahead | behind

// Which side of the water some land is on, for a hawk that's at `from`.
pub fn Crossing.side_of(self, ground: Ground, from: Vector) -> Side? {
  match ground {
    :mainland => some(:behind)
    :island => some(if @is_island_next(from) { :ahead } else { :behind })
    :far_shore => some(:ahead)
    :water => none
  }
}

pub fn Crossing.lighthouse(self) -> Vector { Vector { y: cape.y + @width } }

// The next land across the water, for a hawk that's at `from`.
pub fn Crossing.landfall(self, from: Vector) -> Vector {
  if @is_island_next(from) {
    Vector { y: @island_center().y - island_radius }
  } else {
    @lighthouse()
  }
}

// Points on the shores that are on one side of a hawk at sea. They're about 20 m apart, and go 4 km
// to its left and right.
pub fn Crossing.shores(self, side: Side, from: Vector) -> List<Vector> {
  coast = List.filled_by(401, i => {
    x = ((from.x / 20.0).round() + F64(i - 200)) * 20.0
    Vector { x, y: if side == :ahead { @far_shore(x) } else { near_shore(x) } }
  })

  if not @has_island or @side_of(:island, from) != side { return coast }
  coast + List.filled_by(200, i => @island_shore(tau * F64(i) / 200.0))
}
