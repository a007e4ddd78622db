// Finds where the player circled, and the climbs that it made there. This goes by the recording
// alone, and not by the air.
import math { pi, tau }
import ./blend { mix, ramp }
import ./recording { Frame }

// The positions of the first and last frames of some turning.
pub data Span { from: Int, to: Int }

// A straight of fewer seconds than this only shifts a circle.
const short_straight = 12.0

// Turning is circling once it has gone half way round in one direction.
pub fn spells(frames: [Frame]) -> List<Span> {
  var banked = List<Span>()
  for i, frame in frames {
    if frame.player.is_circling() { banked.push(Span { from: i, to: i }) }
  }

  // A turn is unbroken, and a sweep is all the turns one way that have short straights between.
  turns = grouped(banked, (a, b) => b.from == a.to + 1 and is_same_way(a, b, frames)).map(whole)
  sweeps = grouped(turns, (a, b) => follows_soon(a, b, frames) and is_same_way(a, b, frames))

  spans = sweeps.map(whole)
  var circles = List<Span>()
  for i, span in spans {
    if angle(span, frames) < pi { continue }
    var before = 0.0, after = 0.0
    if spans.get(i - 1) is some(it) and follows_soon(it, span, frames) {
      before = angle(it, frames)
    }

    if spans.get(i + 1) is some(it) and follows_soon(span, it, frames) { after = angle(it, frames) }
    circles.push(without_corrections(sweeps[i], before, after, frames))
  }

  grouped(circles, (a, b) => follows_soon(a, b, frames)).map(whole)
}

// A sweep may begin or end with the "to" of some turns to and fro, which is left out. `before` and
// `after` are the radians that the player turned the other way, just before it and just after.
fn without_corrections(turns: [Span], before: F64, after: F64, frames: [Frame]) -> Span {
  var first = 0, end = turns.size
  for i in 1..turns.size {
    if is_correction(turns[..i], before, turns[i..], frames) { first = i }
  }

  for i in reverse first + 1..turns.size {
    if is_correction(turns[i..], after, turns[first..i], frames) { end = i }
  }

  whole(turns[first..end])
}

// Whether these turns are small, a small one the other way undoes at least half of them, and the
// rest of their sweep is circling without them.
fn is_correction(turns: [Span], other_way: F64, rest: [Span], frames: [Frame]) -> Bool {
  radians = angle(whole(turns), frames)
  radians < pi and radians / 2.0 <= other_way < pi and angle(whole(rest), frames) >= pi
}

// Puts each span with the one before it, if they belong together.
fn grouped(spans: [Span], belong: fn(Span, Span) -> Bool) -> List<List<Span>> {
  var groups = List<List<Span>>()
  for i, span in spans {
    if i == 0 or not belong(spans[i - 1], span) { groups.push([]) }
    groups[groups.size - 1].push(span)
  }

  groups
}

fn whole(spans: [Span]) -> Span { Span { from: spans[0].from, to: spans[spans.size - 1].to } }

fn is_same_way(a: Span, b: Span, frames: [Frame]) -> Bool {
  frames[a.to].player.bank * frames[b.from].player.bank > 0.0
}

// A stop at a roost is no short straight.
fn follows_soon(a: Span, b: Span, frames: [Frame]) -> Bool {
  frames[b.from].time - frames[a.to].time < short_straight
    and frames[a.to..b.from].all(frame => frame.status != :perched)
}

// The radians that the heading goes round, the way of the bank. That includes rolling in and out,
// but not a landing, which resets the heading.
fn angle(span: Span, frames: [Frame]) -> F64 {
  start = frames[max(span.from - 1, 0)].player
  end = if frames.get(span.to + 1) is some(next) and next.status != :perched {
    next
  } else {
    frames[span.to]
  }

  (end.player.heading - start.heading) * frames[span.from].player.bank.sign()
}

// The meters that the air gave in a rise that's worth calling a climb.
pub type Gain = F64 where it >= 15.0

// A fall of this many meters from its top ends a climb.
const ending_fall = 50.0

// `low` and `top` are positions among the spell's frames.
pub data Climb { low: Int, top: Int, gain: Gain }

// The height that the player would have without its flaps.
pub fn air_height(frame: Frame) -> F64 { frame.player.height - frame.flapped_height }

pub fn climbs(spell: [Frame]) -> List<Climb> {
  heights = spell.map(air_height)
  turned = radians_turned(spell)
  found = rises(heights)
    .filter_map(((low, top)) => Climb { low, top, gain: try Gain.of(heights[top] - heights[low]) })

  // A hawk that's half in the lift rises on one side of each circle, and may lose more on the
  // other.
  found.filter(climb => {
    (from, to) = (turned[climb.low], turned[climb.top])
    to - from >= tau or ends_higher(from, turned, heights) or ends_higher(to - tau, turned, heights)
  })
}

// The low point and the top of each rise. One also ends once all that it gained is lost.
fn rises(heights: [F64]) -> List<(Int, Int)> {
  var found = List<(Int, Int)>(), low = 0, top = 0
  for i, height in heights {
    if height > heights[top] {
      top = i
    } else if height < heights[low] or heights[top] - height >= ending_fall {
      found.push((low, top))
      (low, top) = (i, i)
    }
  }

  found + [(low, top)]
}

// How far the player has turned by each frame, whichever way.
fn radians_turned(spell: [Frame]) -> List<F64> {
  var turned: List<F64> = [0.0]
  for i in 1..spell.size {
    turned.push(turned[i - 1] + (spell[i].player.heading - spell[i - 1].player.heading).abs())
  }

  turned
}

// Whether the circle that begins after this much turning ends higher than it began. If the spell
// doesn't hold all of it, it's the nearest circle that the spell does hold, or else the whole
// spell.
fn ends_higher(start: F64, turned: [F64], heights: [F64]) -> Bool {
  from = max(min(start, turned[turned.size - 1] - tau), 0.0)
  height_after(from + tau, turned, heights) > height_after(from, turned, heights)
}

fn height_after(radians: F64, turned: [F64], heights: [F64]) -> F64 {
  next = turned.partition_point(it => it <= radians)
  if next == turned.size { return heights[next - 1] }
  mix(heights[next - 1], heights[next], ramp(radians, turned[next - 1], turned[next]))
}
