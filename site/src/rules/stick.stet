// Turns what the player is holding into a bank.

const easy_bank = 0.5

type Control = left | right | tighten

// Keys go by their place on the keyboard, so that neither Shift nor a layout changes them.
table control_for(code: Str) -> Control? {
  "ArrowLeft" or "KeyA"  => some(:left)
  "ArrowRight" or "KeyD" => some(:right)
  "ArrowDown" or "KeyS"  => some(:tighten)
  else                   => none
}

data Touch { id: Int, bank: F64 }

// The touches are in the order that they began, and the last one steers.
pub type Stick { keys: List<Text>, touches: List<Touch> }

pub fn Stick.new() -> Stick { Stick { keys: [], touches: [] } }

// Returns false for a key that doesn't steer.
pub fn Stick.hold_key(edit self, code: Str) -> Bool {
  if control_for(code) is none { return false }
  if not @keys.has(code) { @keys.push(code) }
  true
}

pub fn Stick.release_key(edit self, code: Str) { @keys.retain(key => key != code) }

// `offset` is the pixels to the right of the middle of a screen that's `width` wide.
fn bank_at(offset: F64, width: F64) -> F64 {
  full_bank = (width * 0.36).clamp(1.0, 300.0)
  (offset / full_bank).clamp(-1.0, 1.0)
}

pub fn Stick.press(edit self, id: Int, offset: F64, width: F64) {
  @lift(id)
  @touches.push(Touch { id, bank: bank_at(offset, width) })
}

pub fn Stick.slide(edit self, id: Int, offset: F64, width: F64) {
  for edit touch in @touches {
    if touch.id == id { touch.bank = bank_at(offset, width) }
  }
}

pub fn Stick.lift(edit self, id: Int) { @touches.retain(touch => touch.id != id) }

fn Stick.holds(self, control: Control) -> Bool { @keys.any(key => control_for(key) == control) }

pub fn Stick.bank(self) -> F64 {
  if @holds(:left) == @holds(:right) { return @touches.last()?.bank else 0.0 }
  steepness = if @holds(:tighten) { 1.0 } else { easy_bank }
  if @holds(:left) { -steepness } else { steepness }
}
