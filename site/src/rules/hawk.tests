import ./crossing { cape, home_roost }

const flap = Command { flaps: true }

fn hawk_at(y: F64, height: F64, x: F64 = 0.0) -> Hawk {
  Hawk.arriving(Pose { spot: Vector { x, y }, height })
}

// A hawk in mid-flight, for other files' tests. Each beat that's due is worth a meter.
pub fn hawk_with(pose: Pose, flaps_left: Reserve, beats_due: Int = 0) -> Hawk {
  Hawk { pose, status: :flying, flaps_left, beats_due }
}

fn glide(edit hawk: Hawk, ticks: Int, bank: F64 = 0.0) {
  for _ in 0..ticks { hawk.step(Command { bank }, 0.0, :sound) }
}

test "a hawk sinks 14 m in ten seconds, and a flap wins back 15" {
  var hawk = hawk_at(1000.0, 300.0)
  glide(edit hawk, 50)
  expect hawk.pose.height.is_near(286.0, 1e-6)
  hawk.step(flap, 0.0, :sound)
  glide(edit hawk, 49)
  expect hawk.pose.height.is_near(287.0, 1e-6) and hawk.flaps_left == 11
}

test "quick flaps all count, and a thirteenth does nothing" {
  var hawk = hawk_at(1000.0, 300.0)
  for _ in 0..13 { hawk.step(flap, 0.0, :sound) }
  glide(edit hawk, 237)
  expect hawk.flaps_left == 0 and hawk.flaps_spent == 12
  expect hawk.pose.height.is_near(300.0 - 70.0 + 180.0, 1e-6)
}

test "in still air, no way of flying gains more than its flaps paid for" (moves: List<(i8, Bool)>) {
  var hawk = hawk_at(4000.0, 300.0)
  for (bank, flaps) in moves {
    hawk.step(Command { bank: F64(bank) / 50.0, flaps }, 0.0, :sound)
    glide(edit hawk, 10, bank: F64(bank) / 50.0)
    expect hawk.pose.height < 300.0 + 15.0 * F64(12 - hawk.flaps_left)
  }
}

test "a steeper bank turns faster and sinks faster" {
  var gentle = hawk_at(1000.0, 300.0), steep = hawk_at(1000.0, 300.0)
  glide(edit gentle, 20, bank: 0.5)
  glide(edit steep, 20, bank: 1.0)
  expect steep.pose.heading > gentle.pose.heading > 0.0
  expect gentle.pose.climb.is_near(-1.6, 1e-9) and steep.pose.climb.is_near(-2.2, 1e-9)
}

test "a hawk stays perched until it flaps, and one flap takes it clear" {
  var hawk = Hawk.perched_on(home_roost)
  glide(edit hawk, 10)
  expect hawk.status == :perched and hawk.pose.height == 210.0
  hawk.step(flap, 0.0, :sound)
  glide(edit hawk, 100)
  expect hawk.status == :flying and hawk.flaps_left == 11
}

test "landing at a roost fills the reserve, and flying over one doesn't" {
  (height, status, flaps_left) = each((100.0, Status.perched, 12), (200.0, Status.flying, 11))
  var hawk = hawk_at(1950.0, height, x: -330.0)
  hawk.step(flap, 0.0, :sound)
  glide(edit hawk, 120)
  expect hawk.status == status and hawk.flaps_left == flaps_left and hawk.flaps_spent == 1
}

test "each roost takes a hawk that's within 80 m and below its top, and no other" {
  crossing = each(Crossing.all)
  (aside, above, lands) = each((79.0, -1.0, true), (81.0, -1.0, false), (0.0, 1.0, false))
  expect crossing.roosts().size == if crossing == :skerry { 3 } else { 2 }
  for roost in crossing.roosts() {
    near = hawk_at(roost.spot.y, roost.height + above, x: roost.spot.x + aside)
    var hawk = Hawk { ..near, flaps_left: 2, flaps_spent: 10 }
    hawk.step(Command {}, 0.0, crossing)
    expect (hawk.pose.spot == roost.spot) == lands and hawk.flaps_left == if lands { 12 } else { 2 }
  }
}

test "a tick carries a hawk 2.8 m through the air, whatever it does" (
  crossing: Crossing,
  moves: List<(i8, Bool)>,
) {
  var hawk = hawk_at(4000.0, 3000.0)
  for (bank, flaps) in moves {
    drifted = hawk.pose.spot + crossing.wind() * 0.2
    hawk.step(Command { bank: F64(bank) / 50.0, flaps }, 0.0, crossing)
    expect hawk.pose.spot.distance_to(drifted).is_near(2.8, 1e-6) and hawk.pose.bank.abs() <= 1.0
  }
}

test "a flight ends in a field, in the sea or over the far shore, and stays ended" {
  (y, status) = each((1000.0, Status.grounded), (4000.0, Status.ditched), (5950.0, Status.across))
  var hawk = hawk_at(y, 10.0)
  glide(edit hawk, 50)
  hawk.step(flap, 5.0, :sound)
  expect hawk.status == status and hawk.flaps_spent == 0
}

test "the height to cross is just enough" {
  crossing = each(Crossing.all)
  (spare, reaches_land) = each((2.0, true), (-12.0, false))
  height = height_to_cross(cape, crossing) + spare
  heading = heading_for(cape, crossing.landfall(cape), crossing.wind())
  var hawk = Hawk.arriving(Pose { spot: cape, height, heading })
  while not hawk.has_finished() { hawk.step(Command {}, 0.0, crossing) }
  expect (hawk.status != :ditched) == reaches_land
}

test "no roost is high enough to cross from on flaps alone" {
  crossing = each(Crossing.all)
  for roost in crossing.roosts() {
    expect roost.height + 12.0 * 15.0 < height_to_cross(roost.spot, crossing)
  }
}
