fn bank_with(codes: [Text]) -> F64 {
  var stick = Stick()
  for code in codes { _ = stick.hold_key(code) }
  stick.bank()
}

expect bank_with(["ArrowLeft"]) == -0.5
expect bank_with(["KeyD", "ArrowDown"]) == 1.0
expect bank_with(["ArrowDown"]) == 0.0
expect bank_with(["ArrowLeft", "ArrowRight"]) == 0.0

test "a key that repeats is still let go at once" {
  var stick = Stick()
  expect stick.hold_key("KeyA") and stick.hold_key("KeyA") and not stick.hold_key("Tab")
  stick.release_key("KeyA")
  expect stick.bank() == 0.0
}

test "a pointer banks more the further out it is, and only while it's down" {
  var stick = Stick()
  stick.slide(1, 150.0, 1280.0)
  expect stick.bank() == 0.0
  stick.press(1, 150.0, 1280.0)
  expect stick.bank() == 0.5
  stick.slide(1, -600.0, 1280.0)
  stick.lift(2)
  expect stick.bank() == -1.0
  stick.lift(1)
  expect stick.bank() == 0.0
}

test "a finger that's still held steers again when a second one lifts" {
  var stick = Stick()
  stick.press(1, -300.0, 1280.0)
  stick.press(2, 150.0, 1280.0)
  stick.lift(2)
  expect stick.bank() == -1.0
}
