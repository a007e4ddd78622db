// The helpers here are for spells.tests and climbs.tests too, which also read the report.
import ./flight { Flight }
import ./hawk { fastest_turn }
import ./vector { Vector }

pub const sample = Column {
  source: Vector { y: 1000.0 },
  radius: 100.0,
  strength: 5.0,
  top: 800.0,
  start: -300.0,
  life: 900.0,
}

pub fn one_column() -> Air {
  var air = Air.still(:sound)
  _ = air.add(sample)
  air
}

// A flight in which the player, and one other hawk, have the poses given. The player's heading
// follows its bank, and the height from its flaps comes evenly.
pub fn flown(pose_at: fn(F64) -> Pose, flaps: Int = 0, seconds: Int = 40) -> Recording {
  var frames = List<Frame>(), heading = 0.0
  for i in 0..=seconds {
    pose = pose_at(F64(i))
    heading += pose.bank * fastest_turn
    frames.push(Frame {
      time: F64(i),
      player: Pose { ..pose, heading },
      status: :flying,
      flapped_height: F64(flaps) * 15.0 * F64(i) / F64(seconds),
      flock: [pose],
    })
  }

  var whole = Recording(frames[0])
  for frame in frames[1..] { whole.add(frame) }
  whole
}

// A hawk that's banked hard, this far to the right of the sample column's core.
pub fn circler(aside: F64, height: F64) -> Pose {
  Pose { spot: sample.core_at(height, one_column().wind) + Vector { x: aside }, height, bank: 1.0 }
}

pub fn story(flight: Recording) -> List<Text> {
  highlights(flight, one_column()).map(highlight => "{highlight.time}: {highlight.event.words()}")
}

// The report of a real flight on the Sound. It takes off, and then holds `bank_at` each quarter of
// the player's seconds until it comes down.
pub fn report_of(date: Int, bank_at: fn(F64) -> F64) -> List<Highlight> {
  var flight = Flight(:sound, date), seconds = 0.0
  flight.flap()
  while flight.ending is none {
    flight.advance(0.25, bank_at(seconds))
    seconds += 0.25
  }

  highlights(flight.recording, flight.revealed_air() else panic("it has ended"))
}

pub fn gains(told: [Highlight]) -> List<F64> {
  told.filter_map(it => if it.event is :climbed(gain, _) { some(F64(gain)) } else { none })
}

pub fn speaks_of_circling(highlight: Highlight) -> Bool {
  highlight.event is :held_height | :circled_beside(_) | :circled_in_nothing
}

test "a climb is measured against the core, and flaps don't count toward it" {
  expect story(flown(time => circler(0.0, 100.0 + time * 2.0)))
    == ["0: Climbed 80 m, on 100% of the core’s lift"]

  // Halfway to the edge, the lift is 9/16 of the core's.
  halfway = flown(time => circler(sample.radius_at(time * 2.0) / 2.0, time * 2.0), flaps: 2)
  expect story(halfway) == ["0: Climbed 50 m, on 56% of the core’s lift"]
}

test "circling beside a column is told from circling in nothing" {
  expect story(flown(time => circler(200.0, 200.0 - time)))
    == ["0: Circled in vain, 200 m from a core"]
  expect story(flown(time => circler(600.0, 200.0 - time)))
    == ["0: Circled with no good lift nearby"]
}

test "a column that was flown past is reported at the closest point" {
  straight = flown(time => Pose {
    spot: circler(150.0, 200.0).spot + Vector { y: (time - 25.0) * 14.0 },
    height: 200.0,
  })

  expect story(straight) == ["25: Flew past a core, 150 m away"]
}

test "leaving the land is reported with the height that the glide needed" {
  outward = flown(time => Pose { spot: Vector { y: 2661.0 + time * 14.0 }, height: 260.0 - time })

  // 3,199 m at 14.9 m/s, sinking at 1.4 m/s, takes 300.6 m.
  expect story(outward) == ["10: Left land at 250 m, needing 301 m"]
}

test "a hawk is mistaken only if it circles where there's no lift" {
  (pose, count) = each(
    (circler(600.0, 200.0), 1),
    (circler(0.0, 200.0), 0),
    (Pose { ..circler(600.0, 200.0), bank: 0.0 }, 0),
    (Pose { ..circler(600.0, 200.0), climb: 1.0 }, 0),
  )
  flight = flown(_ => pose)
  expect mistaken_hawks(flight, one_column(), flight.frame_at(30.0)).size == count
}

test "a hawk that's only turning as the replay opens isn't ringed as mistaken" {
  flight = flown(time => Pose { ..circler(600.0, 200.0), bank: if time < 2.0 { 0.8 } else { 0.0 } })
  expect mistaken_hawks(flight, one_column(), flight.frame_at(0.0)).is_empty()
}

test "a hawk is ringed once it's been seen to circle for ten seconds, however that began" {
  (began, is_newcomer) = (each(0.0, 4.0, 20.0), each(false, true))
  ringed = circler(600.0, 200.0)
  earlier = if is_newcomer { circler(3000.0, 200.0) } else { Pose { ..ringed, bank: 0.0 } }
  flight = flown(time => if time < began { earlier } else { ringed })
  for now in flight.frames {
    expect mistaken_hawks(flight, one_column(), now).has(ringed) == (now.time >= began + 10.0)
  }
}
