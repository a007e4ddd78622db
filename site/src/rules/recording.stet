// What could be seen during a flight, kept for the hawks' trails and for the replay.
import ./blend { mix, ramp }
import ./hawk { Pose, Status }

pub data Frame { time: F64, player: Pose, status: Status, flapped_height: F64, flock: List<Pose> }

// A hawk's place in the flock passes to a newcomer when it leaves, which shows as a leap.
fn is_same_hawk(a: Pose, b: Pose) -> Bool { a.spot.distance_to(b.spot) < 150.0 }

fn pose_between(from: Pose, to: Pose, share: F64) -> Pose {
  if not is_same_hawk(from, to) { return from }
  Pose {
    spot: from.spot + (to.spot - from.spot) * share,
    height: mix(from.height, to.height, share),
    heading: mix(from.heading, to.heading, share),
    bank: mix(from.bank, to.bank, share),
    climb: mix(from.climb, to.climb, share),
    wingbeat: mix(
      from.wingbeat,
      if to.wingbeat < from.wingbeat { 1.0 } else { to.wingbeat },
      share,
    ),
  }
}

pub fn Frame.toward(self, next: Frame, share: F64) -> Frame {
  Frame {
    time: mix(@time, next.time, share),
    player: pose_between(@player, next.player, share),
    status: @status,
    flapped_height: mix(@flapped_height, next.flapped_height, share),
    flock: List.filled_by(@flock.size, i => pose_between(@flock[i], next.flock[i], share)),
  }
}

pub type Bird = player | migrant(Int)

pub fn Frame.pose_of(self, bird: Bird) -> Pose {
  match bird {
    :player => @player
    :migrant(i) => @flock[i]
  }
}

pub type Recording { pub readonly frames: List<Frame> }
  claim @frames.size > 0

pub fn Recording.new(take first: Frame) -> Recording { Recording { frames: [first] } }

// There's one frame for each time, since `frame_at` divides by the gap between two.
pub fn Recording.add(edit self, take frame: Frame) {
  if frame.time == @end() { @frames[@frames.size - 1] = frame } else { @frames.push(frame) }
}

pub fn Recording.latest(self) -> read Frame { @frames[@frames.size - 1] }
pub fn Recording.start(self) -> F64 { @frames[0].time }
pub fn Recording.end(self) -> F64 { @latest().time }
pub fn Recording.duration(self) -> F64 { @end() - @start() }

pub fn Recording.greatest_height(self) -> F64 {
  @frames.map(frame => frame.player.height).max() else panic("a recording is never empty")
}

// The position of the last frame that isn't after this time.
fn Recording.index_at(self, time: F64) -> Int {
  max(@frames.partition_point(frame => frame.time <= time) - 1, 0)
}

pub fn Recording.frame_at(self, time: F64) -> Frame {
  at = @index_at(time)
  next = @frames.get(at + 1) else return @frames[at]
  @frames[at].toward(next, ramp(time, @frames[at].time, next.time))
}

// Where a hawk has been in the `seconds` up to `now`, starting with where it is.
pub fn Recording.trail(self, bird: Bird, now: Frame, seconds: F64) -> List<Pose> {
  var trail: List<Pose> = [now.pose_of(bird)]
  for at in reverse 0..=@index_at(now.time) {
    pose = @frames[at].pose_of(bird)
    if @frames[at].time < now.time - seconds or not is_same_hawk(pose, trail[trail.size - 1]) {
      break
    }

    trail.push(pose)
  }

  trail
}

// This is none if the recording, or the hawk's time in the sky, doesn't go back that far.
pub fn Recording.whole_trail(self, bird: Bird, now: Frame, seconds: F64) -> List<Pose>? {
  trail = @trail(bird, now, seconds)
  start = @frames[@index_at(now.time - seconds)]
  is_whole =
    start.time <= now.time - seconds and is_same_hawk(start.pose_of(bird), trail[trail.size - 1])
  if is_whole { trail } else { none }
}
