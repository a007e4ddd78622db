// The notes that a climb plays.

const pentatonic = [0.0, 2.0, 4.0, 7.0, 9.0]

// The frequency of a step of the scale, counted up from middle C.
pub fn note(step: Size) -> F64 {
  261.63 * (F64(step / 5) + pentatonic[step % 5] / 12.0).exp2()
}

// A faster climb is a higher note, so the core can be found by ear.
pub fn note_for_climb(climb: F64) -> F64 { note((climb * 2.5).to_int_clamped(low: 0, high: 11)) }

expect note(4).is_near(440.0, 0.1) and note(9).is_near(880.0, 0.1)
expect note_for_climb(0.1) < note_for_climb(1.0) < note_for_climb(4.0)
