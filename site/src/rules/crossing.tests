test "the strait is as wide as its crossing says" {
  crossing = each(Crossing.all)
  expect crossing.ground_at(Vector { y: 2799.0 }) == :mainland
  expect crossing.ground_at(Vector { y: 2801.0 }) == :water
  expect crossing.ground_at(Vector { y: 2799.0 + crossing.width }) == :water
  expect crossing.ground_at(Vector { y: 2801.0 + crossing.width }) == :far_shore
}

test "it's nowhere narrower than at the cape" (crossing: Crossing, near_x: i16, far_x: i16) {
  expect crossing.far_shore(F64(far_x)) - near_shore(F64(near_x)) >= crossing.width
}

test "only the Skerry has an island, and a hawk makes for that first" {
  expect Crossing.skerry.ground_at(Vector { y: 6500.0 }) == :island
  expect Crossing.narrows.ground_at(Crossing.narrows.island_center()) == :water
  expect Crossing.skerry.landfall(cape) == Vector { y: 5880.0 }
  expect Crossing.skerry.landfall(Vector { y: 6500.0 }) == Vector { y: 10200.0 }
  expect Crossing.narrows.landfall(cape) == Vector { y: 7000.0 }
}

test "every roost stands on land" {
  crossing = each(Crossing.all)
  expect crossing.roosts().all(roost => crossing.is_inland(roost.spot, 100.0))
}

test "a spot on the beach isn't inland" {
  expect not Crossing.sound.is_inland(Vector { y: 2750.0 }, 100.0)
}
