const shrewd = Temper {
  hand: 1.0,
  circle_radius: 44.0,
  patience: 20.0,
  credulity: 0.0,
  caution: 50.0,
}

const credulous = Temper { ..shrewd, credulity: 3.8 }
const own = Pose { spot: Vector { y: 1000.0 }, height: 200.0, climb: -1.4 }
const alone = Senses { pose: own, lift: 0.0, others: [], crossing: :sound }

fn circler(x: F64, climb: F64) -> Pose {
  Pose { spot: Vector { x, y: 1100.0 }, height: 250.0, bank: 0.9, climb }
}

test "a hawk turns toward whichever hawk it sees climbing" {
  side = each(-1.0, 1.0)
  var instinct = Instinct(shrewd, 1)
  senses = Senses { ..alone, others: [circler(side * 300.0, 2.5), circler(side * -200.0, -2.0)] }
  expect instinct.decide(senses).bank == side * 0.8 and instinct.plan is :following(_)
}

test "only a credulous hawk follows one that circles and sinks" {
  (temper, follows) = each((shrewd, false), (credulous, true))
  var instinct = Instinct(temper, 1)
  _ = instinct.decide(Senses { ..alone, others: [circler(200.0, -2.0)] })
  expect (instinct.plan is :following(_)) == follows
}

test "a hawk circles in lift that it feels, and leaves when its patience runs out" {
  var instinct = Instinct(shrewd, 1)
  _ = instinct.decide(Senses { ..alone, lift: 3.0 })
  for _ in 0..95 { _ = instinct.decide(alone) }
  expect instinct.plan is :circling(_)
  for _ in 0..10 { _ = instinct.decide(alone) }
  expect instinct.plan is :searching(_)
}

test "a hawk sets out once it's high enough" {
  // It's 5 km to the far shore, which takes 470 m, and this hawk wants 50 m to spare.
  (height, sets_out) = each((510.0, false), (530.0, true))
  var instinct = Instinct(shrewd, 1)
  _ = instinct.decide(Senses { ..alone, pose: Pose { ..own, height }, lift: 4.0 })
  expect (instinct.plan is :setting_out) == sets_out
}

test "a hawk saves its flaps until it's nearly down" {
  var instinct = Instinct(shrewd, 1)
  expect not instinct.decide(alone).flaps
  expect instinct.decide(Senses { ..alone, pose: Pose { ..own, height: 20.0 } }).flaps
}
