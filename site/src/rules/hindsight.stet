// What a finished flight looks like once the air is known.
import ./air { Air }
import ./hawk { Pose }
import ./recording { Frame, Recording }

// The hawks that have been circling for a while with no lift under them.
pub fn mistaken_hawks(recording: Recording, air: Air, now: Frame) -> List<Pose> {
  var mistaken = List<Pose>()
  for i, pose in now.flock {
    is_futile =
      recording.trail(:migrant(i), now, 10.0).all(it => it.is_circling() and not it.is_soaring())
    if is_futile and air.lift_at(pose.spot, pose.height, now.time) < 0.3 { mistaken.push(pose) }
  }

  mistaken
}
