// The keys and the pointers that the player is holding.
import ./rules/stick { Stick }

var stick = Stick()

pub fn bank() -> F64 { @stick.bank() }
pub fn let_go() { @stick = Stick() }

// Returns false for a key that doesn't steer.
pub fn hold_key(event: KeyEvent) -> Bool {
  if event.ctrl or event.meta or event.alt { return false }
  if not @stick.hold_key(event.code) { return false }
  event.prevent_default()
  true
}

pub fn release_key(event: KeyEvent) { @stick.release_key(event.code) }

// Returns false for a button that doesn't steer.
pub fn press(event: PointerEvent) -> Bool {
  if event.button != 0 { return false }
  @stick.press(event.id, offset_of(event), event.width)
  true
}

pub fn slide(event: PointerEvent) { @stick.slide(event.id, offset_of(event), event.width) }
pub fn lift(event: PointerEvent) { @stick.lift(event.id) }
fn offset_of(event: PointerEvent) -> F64 { event.x - event.width / 2.0 }
