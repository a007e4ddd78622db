// Finds where the player circled. This goes by the recording alone, and not by the air.
//
// A *turn* is an unbroken run of frames that are banked one way. A *sweep* is the turns one way
// that have only short straights between them, and it's circling if it goes half way round.
// A *spell* is the circling, either way, that has only short straights between.
import math { pi }
import ./recording { Frame }

// The positions of the first and last frames of some turning.
pub data Span { from: Int, to: Int }

// `span` is the whole of its turns, and `radians` is how far round that goes.
data Sweep { turns: List<Span>, span: Span, radians: F64 }

const half_way_round = pi

// A straight of fewer seconds than this only shifts a circle.
const short_straight = 12.0

pub fn spells_in(frames: [Frame]) -> List<Span> {
  sweeps = sweeps_in(frames)
  var circling = List<Span>()
  for i, sweep in sweeps {
    if sweep.radians < half_way_round { continue }
    var before = 0.0, after = 0.0
    if sweeps.get(i - 1) is some(it) and it.leads_into(sweep, frames) { before = it.radians }
    if sweeps.get(i + 1) is some(it) and sweep.leads_into(it, frames) { after = it.radians }
    circling.push(without_corrections(sweep.turns, before, after, frames))
  }

  grouped(circling, (a, b) => follows_soon(a, b, frames)).map(whole)
}

// Whether the player was circling at this frame. It isn't enough to be banked, which a hawk also is
// to correct its course, or to be in a spell, which takes in its short straights.
pub fn is_circling_at(at: Int, frames: [Frame], spells: [Span]) -> Bool {
  frames[at].player.is_banked() and spells.any(it => it.from <= at <= it.to)
}

fn sweeps_in(frames: [Frame]) -> List<Sweep> {
  groups =
    grouped(turns_in(frames), (a, b) => follows_soon(a, b, frames) and is_same_way(a, b, frames))
  groups.map(turns => Sweep { turns, span: whole(turns), radians: angle(whole(turns), frames) })
}

fn Sweep.leads_into(self, next: Sweep, frames: [Frame]) -> Bool {
  follows_soon(@span, next.span, frames)
}

fn turns_in(frames: [Frame]) -> List<Span> {
  var turns = List<Span>()
  for i, frame in frames {
    if not frame.player.is_banked() { continue }
    here = Span { from: i, to: i }
    if turns.last() is some(turn) and turn.to == i - 1 and is_same_way(turn, here, frames) {
      turns[turns.size - 1].to = i
    } else {
      turns.push(here)
    }
  }

  turns
}

// A sweep may begin or end with the "to" of some turns to and fro, which is left out. `before` and
// `after` are the radians that the player turned the other way, just before it and just after.
fn without_corrections(turns: [Span], before: F64, after: F64, frames: [Frame]) -> Span {
  var first = 0, end = turns.size
  for i in 1..turns.size {
    if is_correction(turns[..i], before, turns[i..], frames) { first = i }
  }

  for i in reverse first + 1..turns.size {
    if is_correction(turns[i..], after, turns[first..i], frames) { end = i }
  }

  whole(turns[first..end])
}

// Whether these turns, at one end of a sweep, were only a correction of course. The turn the other
// way has to undo at least half of them, and so undo as much as it leaves. If it had to undo them
// all, few corrections would count, since they're seldom exact. If any would do, a twitch would cut
// real turns off a circle.
fn is_correction(turns: [Span], other_way: F64, rest: [Span], frames: [Frame]) -> Bool {
  radians = angle(whole(turns), frames)
  are_both_small = radians < half_way_round and other_way < half_way_round
  are_both_small and other_way >= radians / 2.0 and angle(whole(rest), frames) >= half_way_round
}

// Puts each span with the one before it, if they belong together.
fn grouped(spans: [Span], belong: fn(Span, Span) -> Bool) -> List<List<Span>> {
  var groups = List<List<Span>>()
  for i, span in spans {
    if i == 0 or not belong(spans[i - 1], span) { groups.push([]) }
    groups[groups.size - 1].push(span)
  }

  groups
}

fn whole(spans: [Span]) -> Span { Span { from: spans[0].from, to: spans[spans.size - 1].to } }

fn is_same_way(a: Span, b: Span, frames: [Frame]) -> Bool {
  frames[a.to].player.bank * frames[b.from].player.bank > 0.0
}

// A stop at a roost is no short straight.
fn follows_soon(a: Span, b: Span, frames: [Frame]) -> Bool {
  frames[b.from].time - frames[a.to].time < short_straight
    and frames[a.to..b.from].all(frame => frame.status != :perched)
}

// The radians that the heading goes round, the way of the bank. That includes rolling in and out,
// but not a landing, which resets the heading.
fn angle(span: Span, frames: [Frame]) -> F64 {
  start = frames[max(span.from - 1, 0)].player
  end = if frames.get(span.to + 1) is some(next) and next.status != :perched {
    next
  } else {
    frames[span.to]
  }

  (end.player.heading - start.heading) * frames[span.from].player.bank.sign()
}
