// Ways for a test to fly the player's hawk.
import ./crossing { Crossing }
import ./hawk { Command, Hawk, Pose, heading_for, tick }
import ./instinct { Instinct, Senses, Temper }
import ./sky { in_sight }
import ./vector { Vector, turn_between }

pub const careful = Temper {
  hand: 1.0,
  circle_radius: 44.0,
  patience: 20.0,
  credulity: 1.5,
  caution: 50.0,
}

// It flies by feel and by watching, as the other hawks do, and takes off from any roost.
pub type Pilot { crossing: Crossing, instinct: Instinct }

pub fn Pilot.new(crossing: Crossing, seed: Int, temper: Temper = careful) -> Pilot {
  Pilot { crossing, instinct: Instinct(temper, seed) }
}

// It expects to be asked at every tick.
pub fn Pilot.decide(edit self, hawk: Hawk, lift: F64, flock: [Pose]) -> Command {
  senses = Senses { pose: hawk.pose, lift, others: in_sight(hawk.pose, flock), crossing: @crossing }
  command = @instinct.decide(senses)
  Command { ..command, flaps: command.flaps or hawk.status == :perched }
}

// Flies a hawk in still air until it has arrived or stops flying, and returns it with the ticks
// that that took. It keeps aiming at a spot, or with none it flies level. It spends `flaps` at
// once, and is first lifted by `gift` meters, to allow for an estimate's error.
pub fn fly_at(
  take hawk: Hawk,
  aim: Vector?,
  crossing: Crossing,
  has_arrived: fn(Vector) -> Bool,
  flaps: Int = 0,
  gift: F64 = 0.0,
) -> (Hawk, Int) {
  var ticks = 0
  while hawk.status == :flying and not has_arrived(hawk.pose.spot) {
    Pose { spot, heading, .. } = hawk.pose
    turn = aim.map(it => turn_between(heading, heading_for(spot, it, crossing.wind()))) else 0.0
    lift = if ticks == 0 { gift / tick } else { 0.0 }
    hawk.step(Command { bank: turn * 4.0, flaps: ticks < flaps }, lift, crossing)
    ticks += 1
  }

  (hawk, ticks)
}
