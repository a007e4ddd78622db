// Where the mark is drawn, in a view whose middle is at (0, 0) and whose rim is 120 pixels out.
fn mark_for(over: Vector, crossing: Crossing) -> (F64, F64) {
  lens = Lens { middle: Dot { x: 0.0, y: 0.0, scale: 120.0 / 360.0 }, over }
  mark = lens.see_within_rim(crossing.landfall(over))
  (mark.x.round(), mark.y.round())
}

test "the mark is on the rim while the place that the panel measures to is out of range" {
  expect mark_for(Vector {}, :narrows) == (0.0, -120.0)
  expect mark_for(Vector { x: 1000.0, y: 6000.0 }, :narrows) == (-85.0, -85.0)

  // On the Skerry that's the island, and then the far shore's lighthouse.
  expect mark_for(Vector { x: -1000.0, y: 4880.0 }, :skerry) == (85.0, -85.0)
  expect mark_for(Vector { y: 6500.0 }, :skerry) == (0.0, -120.0)
}

test "once it's in range, the mark is on the place itself" {
  expect mark_for(Vector { x: -90.0, y: 6850.0 }, :narrows) == (30.0, -50.0)
  expect mark_for(Vector { y: 7000.0 }, :narrows) == (0.0, 0.0)
}
