// A hawk's body. The player's hawk and all the others fly by these same rules.
import json { Json }
import ./crossing { Crossing, Roost, Side, onward_spot }
import ./vector { Vector, along, turn_between }

// Time moves in ticks of this many seconds.
pub const tick = 0.2

pub const full_reserve = 12
pub type Reserve = Int where 0 <= it <= full_reserve

// Speeds are in meters a second.
pub const airspeed = 14.0
const level_sink = 1.4
const banking_sink = 0.8
const flap_lift = 5.0
const ticks_per_flap = 15
pub const height_per_flap = F64(ticks_per_flap) * flap_lift * tick

// The radians a second at full bank, and how much the bank can change in a tick.
pub const fastest_turn = 0.35
const roll_per_tick = 0.16

// What a pilot asks for. `bank` is from -1, which is hard left, to 1.
pub data Command { bank: F64 = 0.0, flaps: Bool = false }

// What anyone can see of a hawk. `climb` is in meters a second, and `wingbeat` goes from 0 to 1
// during a flap.
pub data Pose {
  spot: Vector,
  height: F64,
  heading: F64 = 0.0,
  bank: F64 = 0.0,
  climb: F64 = 0.0,
  wingbeat: F64 = 0.0,
}

// One pose can't tell a circle from a turn. That takes a recording, and spells.stet does it.
pub fn Pose.is_banked(self) -> Bool { @bank.abs() > 0.35 }
pub fn Pose.is_flapping(self) -> Bool { @wingbeat > 0.0 }
pub fn Pose.is_soaring(self) -> Bool { @climb > 0.0 and not @is_flapping() }

// This is over the ground.
pub fn Pose.velocity(self, crossing: Crossing) -> Vector {
  along(@heading) * airspeed + crossing.wind()
}

pub type Status = perched | flying | across | grounded | ditched

// What a hawk takes with it from one crossing to the next.
pub data Condition {
  height: F64,
  flaps_left: Reserve = full_reserve,
  flaps_spent: Int = 0,
  beats_due: Int = 0,
} where 0 <= beats_due <= (full_reserve - flaps_left) * ticks_per_flap

pub Condition is Json

pub type Hawk {
  pub readonly pose: Pose,
  pub readonly status: Status,
  pub readonly flaps_left: Reserve = full_reserve,
  pub readonly flaps_spent: Int = 0,
  // How many ticks of beating have been paid for and are still to come, and how many are past.
  beats_due: Int = 0,
  beats_made: Int = 0,
}
  claim 0 <= @beats_due <= (full_reserve - @flaps_left) * ticks_per_flap
  claim if @status == :perched { @flaps_left == 12 }

pub fn Hawk.perched_on(roost: Roost) -> Hawk {
  Hawk { pose: Pose { spot: roost.spot, height: roost.height }, status: :perched }
}

pub fn Hawk.arriving(pose: Pose) -> Hawk { Hawk { pose, status: :flying } }

// It's gliding level, and heading for the cape.
pub fn Hawk.flying_on(condition: Condition) -> Hawk {
  Condition { height, flaps_left, flaps_spent, beats_due } = condition
  Hawk {
    pose: Pose { spot: onward_spot, height },
    status: :flying,
    flaps_left,
    flaps_spent,
    beats_due,
  }
}

pub fn Hawk.condition(self) -> Condition {
  claim identical(result.height, @pose.height) and result.beats_due == @beats_due
  claim result.flaps_left == @flaps_left and result.flaps_spent == @flaps_spent

  Condition {
    height: @pose.height,
    flaps_left: @flaps_left,
    flaps_spent: @flaps_spent,
    beats_due: @beats_due,
  }
}

pub fn Hawk.has_finished(self) -> Bool { @status is :across | :grounded | :ditched }

// The meters that its wings have won so far. Quick flaps queue, so this lags behind those spent.
pub fn Hawk.flapped_height(self) -> F64 { F64(@beats_made) * flap_lift * tick }

// The meters that are still to come from flaps that it has already spent.
pub fn Hawk.height_to_come(self) -> F64 { F64(@beats_due) * flap_lift * tick }

pub spec fn Hawk.is_at_roost(self, crossing: Crossing) -> Bool {
  @status == :perched and any roost in crossing.roosts() { identical(@pose.spot, roost.spot) }
}

spec fn Hawk.has_landed_from(self, pose: Pose, crossing: Crossing) -> Bool {
  any roost in crossing.roosts() {
    identical(@pose, Pose { spot: roost.spot, height: roost.height })
      and pose.spot.distance_to(roost.spot) <= 80.0
      and pose.height < roost.height
  }
}

// The flaps that it has ever had. Spending one leaves this as it was, and only a refill adds to it.
pub spec fn Hawk.flaps_granted(self) -> Int { @flaps_left + @flaps_spent }

// Moves on by one tick, in air that rises at `lift`. Nothing else can change a hawk.
pub fn Hawk.step(edit self, command: Command, lift: F64, crossing: Crossing) {
  spec does_flap = command.flaps and old @flaps_left > 0 and not old @has_finished()
  spec cost = if does_flap { 1 } else { 0 }

  // Every flap spends one, and only a roost gives any back.
  claim @flaps_spent == old @flaps_spent + cost
  claim @flaps_left == old @flaps_left - cost or @is_at_roost(crossing)
  claim if old @status == :flying and @status == :perched { @flaps_left == full_reserve }

  // It's only on a roost if it sat still there, or has just flown into that one's trees.
  claim if @status == :perched and not identical(self, old self) {
    any Hawk.fly(flown, _, _, _) returned _ { @has_landed_from(flown.pose, crossing) }
  }

  // The wings never beat for free.
  claim @beats_due <= old @beats_due + cost * ticks_per_flap
  claim if @status == :flying and @pose.is_flapping() {
    @beats_due == old @beats_due + cost * ticks_per_flap - 1
  }

  // Nor is height free. A hawk that climbs without flapping is in rising air.
  claim if @status == :flying and @pose.is_soaring() { lift > 0.0 }
  claim if @status == :flying and @pose.height > old @pose.height >= 0.0 {
    lift > 0.0 or @pose.is_flapping()
  }

  // It only gets across by reaching the far shore, and a hawk that has finished stays as it is.
  claim if @status == :across and old @status != :across {
    crossing.ground_at(@pose.spot) == :far_shore
  }

  claim if old @has_finished() { identical(self, old self) }

  if @has_finished() { return }
  if command.flaps and @flaps_left > 0 { @flap() }
  if @status == :flying {
    @fly(command.bank, lift, crossing.wind())
    @alight(crossing)
  }
}

// A claim can't make a call that edits, so it uses this.
pub fn Hawk.after_step(take self, command: Command, lift: F64, crossing: Crossing) -> Hawk {
  @step(command, lift, crossing)
  self
}

// A flap in the middle of another one follows it.
fn Hawk.flap(edit self) {
  @flaps_left -= 1
  @flaps_spent += 1
  @beats_due += ticks_per_flap
  @status = :flying
}

fn Hawk.fly(edit self, wanted_bank: F64, lift: F64, wind: Vector) {
  // `step` claims these too, and is proved much sooner if they're settled here.
  claim if @pose.is_soaring() { lift > 0.0 }
  claim if @pose.height > old @pose.height >= 0.0 { lift > 0.0 or @pose.is_flapping() }

  is_beating = @beats_due > 0
  if is_beating {
    @beats_due -= 1
    @beats_made += 1
  }

  wingbeat = if is_beating {
    1.0 - F64(@beats_due % ticks_per_flap) / F64(ticks_per_flap)
  } else {
    0.0
  }

  bank =
    @pose.bank + (wanted_bank.clamp(-1.0, 1.0) - @pose.bank).clamp(-roll_per_tick, roll_per_tick)
  heading = @pose.heading + bank * fastest_turn * tick
  sink = level_sink + banking_sink * bank * bank
  climb = lift - sink + (if is_beating { flap_lift } else { 0.0 })
  spot = @pose.spot + (along(heading) * airspeed + wind) * tick
  @pose = Pose {
    spot,
    height: max(@pose.height + climb * tick, 0.0),
    heading,
    bank,
    climb,
    wingbeat,
  }
}

fn Hawk.alight(edit self, crossing: Crossing) {
  // A roost does nothing for a hawk that hasn't flown to it.
  claim @flaps_left == old @flaps_left
    or any roost in crossing.roosts() { (old @pose).spot.distance_to(roost.spot) <= 80.0 }

  ground = crossing.ground_at(@pose.spot)
  if crossing.roosts().first_where(roost => is_within_reach(@pose, roost)) is some(roost) {
    self = Hawk { ..Hawk.perched_on(roost), flaps_spent: @flaps_spent, beats_made: @beats_made }
  } else if ground == :far_shore {
    @status = :across
  } else if @pose.height <= 0.0 {
    @status = if ground == :water { :ditched } else { :grounded }
  }
}

// A hawk lands by flying into the crag's trees, anywhere below its top.
fn is_within_reach(pose: Pose, roost: Roost) -> Bool {
  pose.spot.distance_to(roost.spot) <= 80.0 and pose.height < roost.height
}

// The height that a straight glide from here to the next landfall uses up, allowing for the wind.
pub fn height_to_cross(from: Vector, crossing: Crossing) -> F64 {
  seconds_to_glide(crossing.landfall(from) - from, crossing) * level_sink
}

pub fn seconds_to_glide(course: Vector, crossing: Crossing) -> F64 {
  tailwind = crossing.wind().dot(along(course.heading()))
  crosswind_squared = crossing.breeze * crossing.breeze - tailwind * tailwind
  ground_speed = (airspeed * airspeed - crosswind_squared).sqrt() + tailwind
  course.length() / ground_speed
}

// What it takes to get somewhere.
pub data Glide { height: F64, seconds: F64 }

// About what it takes to turn hard for a spot, and then glide straight there.
pub fn glide_to(pose: Pose, to: Vector, crossing: Crossing) -> Glide {
  turn = turn_between(pose.heading, heading_for(pose.spot, to, crossing.wind())).abs()

  // A turn sinks faster than a glide, but it does cover some of the way.
  for_turn = (turn * (level_sink + banking_sink) - turn.sin() * level_sink) / fastest_turn
  height = for_turn + seconds_to_glide(to - pose.spot, crossing) * level_sink

  // No flap can make up for being late, so the time errs on the long side. It's as if all of that
  // height went in a level glide, after rolling over to the other bank.
  Glide { height, seconds: height / level_sink + 2.0 * pose.bank.abs() / roll_per_tick * tick }
}

// A level glide on this heading to the land on that side, even if that's wide of the landfall. It's
// none if a glide from `most_height` would end in the sea.
pub fn glide_on_heading(pose: Pose, side: Side, most_height: F64, crossing: Crossing) -> Glide? {
  stride = pose.velocity(crossing) * tick
  for ticks in 1..=(most_height / (level_sink * tick)).ceil().to_int_clamped() {
    ground = crossing.ground_at(pose.spot + stride * F64(ticks))
    if crossing.side_of(ground, pose.spot) == side {
      return Glide { height: F64(ticks) * level_sink * tick, seconds: F64(ticks) * tick }
    }
  }

  none
}

// The heading that carries a hawk straight to a spot, in spite of the wind.
pub fn heading_for(from: Vector, to: Vector, wind: Vector) -> F64 {
  course = (to - from).heading()
  drift_to_right = wind.x * course.cos() - wind.y * course.sin()
  course - (drift_to_right / airspeed).asin()
}
