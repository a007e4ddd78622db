import ./hawk { Pose }
import ./hindsight { Highlight, circler, flown, gains, report_of, speaks_of_circling, story }
import ./recording { Recording }
import ./vector { Vector }

// Right, left, left and right, each for half a second, with two seconds before each.
fn tapping(seconds: F64) -> F64 {
  if seconds % 2.5 < 2.0 {
    0.0
  } else {
    [0.5, -0.5, -0.5, 0.5][(seconds / 2.5).to_int_clamped() % 4]
  }
}

fn passes(told: [Highlight]) -> List<F64> {
  told.filter(it => it.event is :flew_past(_)).map(it => it.time)
}

test "correcting the course isn't circling, and keeps the cores that were flown past" {
  set_time_limit(120s)
  stops_at = each(0.0, 10.0, F64.infinity())
  told = report_of(1, seconds => if seconds < stops_at { tapping(seconds) } else { 0.0 })
  expect not told.any(speaks_of_circling) and gains(told).is_empty()
  expect passes(told).size == 4
  for i, time in [44.0, 72.0, 110.0, 153.0] { expect passes(told)[i].is_near(time, 4.0) }
}

// The bank in each second of some turns to and fro, and of the straights between them. Each swing
// is one turn or two, is under half way round, and is undone by the next.
fn corrections(drawn: [(u8, u8, Bool)], side: F64) -> List<F64> {
  var banks = List<F64>()
  for (length, gap, is_split) in drawn {
    for bank in [side * 0.5, -side * 0.5] {
      turn = List.filled(1 + Int(length % 8), bank) + List.filled(1 + Int(gap % 10), 0.0)
      banks.extend(if is_split { turn + turn } else { turn })
    }
  }

  banks
}

// The hawk moves away from the core at a steady rate, so the line also tells of a spell's middle.
fn story_of_banks(banks: [F64]) -> List<Text> {
  story(
    flown(
      time => Pose { ..circler(100.0 + time / 2.0, 200.0), bank: banks[time.to_int_clamped()] },
      seconds: banks.size - 1,
    )
  )
}

test "turns to and fro make no spell, lengthen none, and hide no core" (
  before: [(u8, u8, Bool); 2],
  after: [(u8, u8, Bool); 2],
  sides: (Bool, Bool, Bool),
  circles: Bool,
) {
  side = [sides.0, sides.1, sides.2].map(is_right => if is_right { 1.0 } else { -1.0 })
  (first, last) = ([0.0] + corrections(before, side[0]), corrections(after, side[1]))
  middle = List.filled(40, if circles { side[2] } else { 0.0 }) + [0.0, 0.0]
  untouched = story_of_banks(List.filled(first.size, 0.0) + middle + List.filled(last.size, 0.0))
  expect untouched is [line]
    and line.contains(if circles { "Circled in vain" } else { "Flew past" })
  expect story_of_banks(first + middle + last) == untouched
}

test "turning is circling once it has gone half way round, with or without short straights" {
  // A second at this bank is 10 degrees.
  (side, straight) = (each(0.5, -0.5), each(0, 3, 10))
  (turns, is_circling) = each((17, false), (19, true))
  banks =
    List.filled_by(turns * (straight + 1), i => if i % (straight + 1) == 0 { side } else { 0.0 })
  expect story_of_banks([0.0] + banks + [0.0]).any(line => line.contains("Flew past"))
    != is_circling
}

test "a turn that leads into a circle is left out of it only if half of it had just been undone" {
  // A second at this bank is 10 degrees. The turn is 80, and the circle begins 11 seconds into it.
  (other_way, start) = each((3, 5), (5, 18))
  turn = List.filled(8, 0.5) + [0.0, 0.0, 0.0]
  banks = [0.0] + List.filled(other_way, -0.5) + [0.0] + turn + List.filled(40, 0.5)
  expect story_of_banks(banks) is [line] and line.starts_with("{start}: Circled in vain")
}

test "a stop at a roost ends a spell of circling" {
  frames = flown(time => circler(600.0, 200.0 - time)).frames
  var flight = Recording(frames[0])
  for frame in frames[1..] { flight.add(frame) }
  flight.add(Frame {
    ..frames[0],
    time: 41.0,
    status: :perched,
    player: Pose { spot: Vector {}, height: 210.0 },
  })

  for frame in frames { flight.add(Frame { ..frame, time: frame.time + 42.0 }) }
  expect story(flight)
    == ["0: Circled with no good lift nearby", "42: Circled with no good lift nearby"]
}
