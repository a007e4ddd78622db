// The state of the game.
import ./rules/crossing { Crossing }
import ./rules/flight { Flight }

pub var crossing = Crossing.sound
pub var flight = Flight(:sound, 1)

pub fn advance(seconds: F64) { @flight.advance(seconds, 0.0) }
