import ./hawk { Pose }
import ./recording { Frame }
import ./vector { Vector }

fn frame(time: F64, y: F64, meters: F64, climb: F64) -> Frame {
  Frame {
    time,
    player: Pose { spot: Vector { y }, height: meters, climb },
    status: :flying,
    flapped_height: 0.0,
    flock: [],
  }
}

test "a climb over land and a glide over water are told apart, and drawn to scale" {
  start = each(0.0, 570.0)
  var flown = Recording(frame(start, 0.0, 200.0, 0.0))
  flown.add(frame(start + 10.0, 2000.0, 400.0, 2.0))
  flown.add(frame(start + 40.0, 4000.0, 100.0, -1.4))
  expect of(flown, :sound) == Chart {
    over_land: "M0 50L250 0V100H0Z",
    over_water: "M250 0L1000 75V100H250Z",
    soaring: "M0 50L250 0",
    sinking: "M250 0L1000 75",
  }
}

test "a hawk that flew on with no height at all has a flat chart" {
  var flown = Recording(frame(570.0, 200.0, 0.0, 0.0))
  flown.add(frame(570.2, 203.0, 0.0, -1.4))
  expect of(flown, :sound).sinking == "M0 100L200 100"
}
