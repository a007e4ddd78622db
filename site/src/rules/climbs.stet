// Finds the climbs in a spell of circling. This goes by the recording alone, and not by the air.
import math { tau }
import ./blend { mix, ramp }
import ./recording { Frame }

// The meters that the air gave in a rise that's worth calling a climb.
pub type Gain = F64 where it >= 15.0

// A fall of this many meters from its top ends a climb.
const ending_fall = 50.0

// `low` and `top` are positions among the spell's frames.
pub data Climb { low: Int, top: Int, gain: Gain }

// The height that the player would have without its flaps.
pub fn air_height(frame: Frame) -> F64 { frame.player.height - frame.flapped_height }

pub fn climbs_in(spell: [Frame]) -> List<Climb> {
  heights = spell.map(air_height)
  turned = radians_turned(spell)
  found = rises(heights)
    .filter_map(((low, top)) => Climb { low, top, gain: try Gain.of(heights[top] - heights[low]) })

  // A hawk that's half in the lift rises on one side of each circle, and may lose more on the
  // other.
  found.filter(climb => {
    (from, to) = (turned[climb.low], turned[climb.top])
    to - from >= tau or ends_higher(from, turned, heights) or ends_higher(to - tau, turned, heights)
  })
}

// The low point and the top of each rise. One also ends once all that it gained is lost.
fn rises(heights: [F64]) -> List<(Int, Int)> {
  var found = List<(Int, Int)>(), low = 0, top = 0
  for i, height in heights {
    if height > heights[top] {
      top = i
    } else if height < heights[low] or heights[top] - height >= ending_fall {
      found.push((low, top))
      (low, top) = (i, i)
    }
  }

  found + [(low, top)]
}

// How far the player has turned by each frame, whichever way.
fn radians_turned(spell: [Frame]) -> List<F64> {
  var turned: List<F64> = [0.0]
  for i in 1..spell.size {
    turned.push(turned[i - 1] + (spell[i].player.heading - spell[i - 1].player.heading).abs())
  }

  turned
}

// Whether the circle that begins after this much turning ends higher than it began. If the spell
// doesn't hold all of it, it's the nearest circle that the spell does hold, or else the whole
// spell.
fn ends_higher(start: F64, turned: [F64], heights: [F64]) -> Bool {
  from = max(min(start, turned[turned.size - 1] - tau), 0.0)
  height_after(from + tau, turned, heights) > height_after(from, turned, heights)
}

fn height_after(radians: F64, turned: [F64], heights: [F64]) -> F64 {
  next = turned.partition_point(it => it <= radians)
  if next == turned.size { return heights[next - 1] }
  mix(heights[next - 1], heights[next], ramp(radians, turned[next - 1], turned[next]))
}
