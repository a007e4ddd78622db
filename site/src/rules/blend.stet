// Small helpers for numbers that lie between two others.
import random { Rng }

pub fn mix(from: F64, to: F64, share: F64) -> F64 { from + (to - from) * share }

// Goes from 0 to 1 as `value` goes from `from` to `to`, and is level beyond them.
pub fn ramp(value: F64, from: F64, to: F64) -> F64 {
  ((value - from) / (to - from)).clamp(0.0, 1.0)
}

pub fn pick(edit rng: Rng, low: F64, high: F64) -> F64 { mix(low, high, rng.float()) }

expect mix(10.0, 20.0, 0.25) == 12.5
expect ramp(5.0, 0.0, 20.0) == 0.25 and ramp(5.0, 20.0, 0.0) == 0.75
expect ramp(-1.0, 0.0, 20.0) == 0.0 and ramp(21.0, 0.0, 20.0) == 1.0
