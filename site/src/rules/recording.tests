import ./vector { Vector }

fn frame(time: F64, migrant_y: F64) -> Frame {
  Frame {
    time,
    player: Pose { spot: Vector { y: time * 10.0 }, height: 100.0 + time },
    status: :flying,
    flapped_height: 0.0,
    flock: [Pose { spot: Vector { y: migrant_y }, height: 100.0 }],
  }
}

// The migrant is replaced by a newcomer between the times 2 and 4.
fn sample() -> Recording {
  Recording { frames: [frame(0.0, 900.0), frame(2.0, 920.0), frame(4.0, 0.0), frame(6.0, 20.0)] }
}

test "a time between two frames is blended, and one beyond the ends is held" {
  (time, height) = each((0.5, 100.5), (4.0, 104.0), (-3.0, 100.0), (9.0, 106.0))
  expect sample().frame_at(time).player.height == height
}

test "a second frame for the same time takes the place of the first" {
  var recording = Recording(frame(0.0, 900.0))
  recording.add(frame(0.0, 910.0))
  expect recording.frames == [frame(0.0, 910.0)]
}

test "a trail goes back as far as it's asked to, and never forward" {
  recording = sample()
  trail = recording.trail(:player, recording.frame_at(5.0), 3.5)
  expect trail.map(pose => pose.spot.y) == [50.0, 40.0, 20.0]
}

test "a newcomer isn't joined to the hawk whose place it took" {
  recording = sample()
  expect recording.frame_at(3.0).flock[0].spot.y == 920.0
  trail = recording.trail(:migrant(0), recording.frame_at(5.0), 60.0)
  expect trail.map(pose => pose.spot.y) == [10.0, 0.0]
}
