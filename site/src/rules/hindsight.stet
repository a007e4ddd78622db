// What a finished flight looks like once the air is known.
import ./air { Air, Column }
import ./climbs { Gain, air_height, climbs_in }
import ./hawk { Pose, height_to_cross }
import ./recording { Frame, Recording }
import ./spells { Span, is_circling_at, spells_in }
import ./wording { meters }

// The hawks that have been circling for a while with no lift under them.
pub fn mistaken_hawks(recording: Recording, air: Air, now: Frame) -> List<Pose> {
  var mistaken = List<Pose>()
  for i, pose in now.flock {
    trail = recording.whole_trail(:migrant(i), now, 10.0) else continue
    is_futile = trail.all(it => it.is_banked() and not it.is_soaring())
    if is_futile and air.lift_at(pose.spot, pose.height, now.time) < 0.3 { mistaken.push(pose) }
  }

  mistaken
}

pub type Event =
  // `share` is how much of the core's lift the hawk had, from 0 to 1.
  | climbed(gain: Gain, share: F64)
  | held_height
  | circled_beside(distance: F64)
  | circled_in_nothing
  | flew_past(distance: F64)
  | left_land(height: F64, needed: F64)

pub fn Event.words(self) -> Text {
  match self {
    :climbed(gain, share) =>
      "Climbed {meters(gain)}, on {(share * 100.0).to_fixed(0)}% of the core’s lift"
    :held_height => "Barely held height"
    :circled_beside(distance) => "Circled in vain, {meters(distance)} from a core"
    :circled_in_nothing => "Circled with no good lift nearby"
    :flew_past(distance) => "Flew past a core, {meters(distance)} away"
    :left_land(height, needed) => "Left land at {meters(height)}, needing {meters(needed)}"
  }
}

pub data Highlight { time: F64, event: Event }

// A core counts as near within this many meters, if it rises fast enough to climb in.
const near = 320.0
const worthwhile_lift = 2.5

pub fn highlights(recording: Recording, air: Air) -> List<Highlight> {
  frames = recording.frames
  spells = spells_in(frames)
  circles = spells.flat_map(spell => judge_spell(frames[spell.from..=spell.to], air))
  misses = air.all_columns().filter_map(column => missed(column, frames, spells, air))
  (circles + misses + departure(frames, air)).sorted_by(highlight => highlight.time)
}

// A line for each of the spell's climbs. With none, it gets one line, unless it was brief.
fn judge_spell(frames: [Frame], air: Air) -> List<Highlight> {
  climbed = climbs_in(frames).map(climb => Highlight {
    time: frames[climb.low].time,
    event: :climbed(climb.gain, share_of_core(frames[climb.low..=climb.top], air)),
  })

  if not climbed.is_empty() or frames[frames.size - 1].time - frames[0].time < 20.0 {
    return climbed
  }

  [Highlight { time: frames[0].time, event: judge_without_climb(frames, air) }]
}

fn share_of_core(frames: [Frame], air: Air) -> F64 {
  felt_lift(frames, air) / frames.sum(frame => best_lift_near(frame, air))
}

fn felt_lift(frames: [Frame], air: Air) -> F64 {
  frames.sum(frame => air.lift_at(frame.player.spot, frame.player.height, frame.time))
}

fn judge_without_climb(frames: [Frame], air: Air) -> Event {
  gain = air_height(frames[frames.size - 1]) - air_height(frames[0])
  if gain >= 1.0 and felt_lift(frames, air) > 0.0 { return :held_height }
  middle = frames[frames.size / 2]
  nearest = air.all_columns().filter_map(column => distance_to_core(column, middle, air)).min()
  if nearest is some(distance) { :circled_beside(distance) } else { :circled_in_nothing }
}

fn best_lift_near(frame: Frame, air: Air) -> F64 {
  (spot, height) = (frame.player.spot, frame.player.height)
  close =
    air.all_columns().filter(column => spot.distance_to(column.core_at(height, air.wind)) < near)
  close.map(column => column.strength_at(height, frame.time)).max() else 0.0
}

// This is none unless the core was near the player, and worth climbing in.
fn distance_to_core(column: Column, frame: Frame, air: Air) -> F64? {
  pose = frame.player
  if frame.status != :flying or column.strength_at(pose.height, frame.time) < worthwhile_lift {
    return none
  }

  distance = pose.spot.distance_to(column.core_at(pose.height, air.wind))
  if distance < near { distance } else { none }
}

// The closest pass to a column that the player came near, and never circled for.
fn missed(column: Column, frames: [Frame], spells: [Span], air: Air) -> Highlight? {
  var passes = List<(F64, F64)>()
  for i, frame in frames {
    distance = distance_to_core(column, frame, air) else continue
    if is_circling_at(i, frames, spells) { return none }
    passes.push((distance, frame.time))
  }

  (closest, time) = try passes.min_by(pass => pass.0)
  Highlight { time, event: :flew_past(closest) }
}

// The last time that the player left land behind, if they did.
fn departure(frames: [Frame], air: Air) -> List<Highlight> {
  last_over_land = frames.find_last_where(
    frame => air.crossing.ground_at(frame.player.spot) is :mainland | :island
  ) else return []
  frame = frames.get(last_over_land + 1) else return []
  needed = height_to_cross(frame.player.spot, air.crossing)
  [Highlight { time: frame.time, event: :left_land(frame.player.height, needed) }]
}
