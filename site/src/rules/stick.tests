fn bank_with(codes: [Text]) -> F64 {
  var stick = Stick()
  for code in codes { _ = stick.hold_key(code) }
  stick.bank()
}

expect bank_with(["ArrowLeft"]) == -0.5
expect bank_with(["KeyD", "ArrowDown"]) == 1.0
expect bank_with(["ArrowDown"]) == 0.0
expect bank_with(["ArrowLeft", "ArrowRight"]) == 0.0

test "a key that repeats is still let go at once" {
  var stick = Stick()
  expect stick.hold_key("KeyA") and stick.hold_key("KeyA") and not stick.hold_key("Tab")
  stick.release_key("KeyA")
  expect stick.bank() == 0.0
}

test "a pointer banks more the further out it is, and only while it's down" {
  var stick = Stick()
  stick.slide(1, 150.0, 1280.0)
  expect stick.bank() == 0.0
  stick.press(1, 150.0, 1280.0)
  expect stick.bank() == 0.5
  stick.slide(1, -600.0, 1280.0)
  stick.lift(2)
  expect stick.bank() == -1.0
  stick.lift(1)
  expect stick.bank() == 0.0
}

test "a finger that's still held steers again when a second one lifts" {
  var stick = Stick()
  stick.press(1, -300.0, 1280.0)
  stick.press(2, 150.0, 1280.0)
  stick.lift(2)
  expect stick.bank() == -1.0
}

type Finger = thumb | index | middle
type Gesture = down | along | up

test "of the fingers that are down, the last to land steers" (moves: List<(Finger, Gesture, i8)>) {
  var stick = Stick(), landed_at = [-1; 3], offsets = [0.0; 3]
  for at, (finger, gesture, offset) in moves {
    id = Int(finger)
    offsets[id] = F64(offset)
    match gesture {
      :down => {
        stick.press(id, offsets[id], 1280.0)
        landed_at[id] = at
      }
      :along => stick.slide(id, offsets[id], 1280.0)
      :up => {
        stick.lift(id)
        landed_at[id] = -1
      }
    }

    steering = [0, 1, 2].filter(it => landed_at[it] >= 0).max_by(it => landed_at[it])
    expect stick.bank() == (steering.map(it => offsets[it] / 300.0) else 0.0)
  }
}
