// The hawk's height over a whole flight, as SVG paths.
import ./crossing { Crossing }
import ./recording { Frame, Recording }

pub const width = 1000.0
pub const height = 100.0

// The first two are areas, and the others are lines.
pub data Chart {
  over_land: Text = "",
  over_water: Text = "",
  soaring: Text = "",
  sinking: Text = "",
}

pub fn of(recording: Recording, crossing: Crossing) -> Chart {
  across = width / max(recording.duration(), 1.0)
  up = height / max(recording.greatest_height(), 1.0)
  points = recording.frames.map(frame => {
    x = (frame.time - recording.start()) * across
    (x.round_to(1), (height - frame.player.height * up).round_to(1))
  })

  var chart = Chart {}
  for i in 1..points.size {
    pose = recording.frames[i].player
    (from, to) = (points[i - 1], points[i])
    segment = "M{from.0} {from.1}L{to.0} {to.1}"
    edit line = if pose.is_soaring() { chart.soaring } else { chart.sinking }
    line.add(segment)
    edit area = if crossing.ground_at(pose.spot) == :water {
      chart.over_water
    } else {
      chart.over_land
    }

    area.add("{segment}V{height}H{from.0}Z")
  }

  chart
}
