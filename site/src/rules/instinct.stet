// How the other hawks choose where to go. All that reaches them is a Senses, and package.stet keeps
// this module from reading the air.
import math { pi }
import random { Rng }
import ./blend { mix, pick }
import ./crossing { Crossing, cape }
import ./hawk { Command, Pose, airspeed, fastest_turn, heading_for, height_to_cross, tick }
import ./vector { Vector, along, turn_between }

// `lift` is the push of the air under this hawk's own wings, and `others` are the hawks it can see.
pub data Senses { pose: Pose, lift: F64, others: List<Pose>, crossing: Crossing }

// A hawk turns into air that rises this fast, and stays for air that beats its own sinking.
const tempting_lift = 1.2
const useful_lift = 3.0

// `center` is the hawk's guess at where the core is, and `usual_lift` is what it has felt lately.
data Circle { center: Vector, usual_lift: F64 = 0.0, seconds_unrewarded: F64 = 0.0 }

type Plan = undecided | searching(Vector) | following(Vector) | circling(Circle) | setting_out

pub data Temper {
  // It circles to the left at -1, and to the right at 1.
  hand: F64,
  circle_radius: F64,
  // The seconds for which it circles without climbing.
  patience: F64,
  // How much climb it imagines in a hawk that's only circling. This is how followers go wrong.
  // Below zero it doubts what it sees, and would sooner find its own lift.
  credulity: F64,
  // The spare height that it wants before it leaves the land.
  caution: F64,
}

pub fn Temper.drawn(edit rng: Rng) -> Temper {
  Temper {
    hand: if rng.chance(0.5) { -1.0 } else { 1.0 },
    circle_radius: pick(edit rng, 42.0, 72.0),
    patience: pick(edit rng, 16.0, 36.0),
    credulity: pick(edit rng, -2.2, 3.8),
    caution: pick(edit rng, -30.0, 90.0),
  }
}

pub type Instinct {
  temper: Temper,
  whim: Rng,
  plan: Plan = :undecided,
  // It doesn't go straight back to the last place where it gave up.
  gave_up_at: Vector? = none,
}

pub fn Instinct.new(temper: Temper, seed: Int) -> Instinct {
  Instinct { temper, whim: random.new(seed) }
}

pub fn Instinct.decide(edit self, senses: Senses) -> Command {
  @plan = @next_plan(senses)
  pose = senses.pose
  bank = match @plan {
    :undecided => 0.0
    :searching(spot) | :following(spot) => bank_toward(spot, senses)
    :circling(circle) => @bank_around(circle.center, pose)
    :setting_out => bank_toward(senses.crossing.landfall(pose.spot) + Vector { y: 300.0 }, senses)
  }

  Command { bank, flaps: pose.height < 30.0 and pose.climb < 0.0 and not pose.is_flapping() }
}

fn Instinct.next_plan(edit self, senses: Senses) -> Plan {
  pose = senses.pose
  if @should_set_out(senses) { return :setting_out }
  if copy @plan is :circling(circle) { return @keep_circling(circle, senses) }
  if senses.lift > tempting_lift and not @is_tired_of(pose.spot) {
    return :circling(Circle { center: pose.spot + along(pose.heading) * 60.0 })
  }

  if @plan is :following(spot) and pose.spot.distance_to(spot) < 70.0 {
    return :circling(Circle { center: spot })
  }

  if @choose_leader(senses) is some(spot) { return :following(spot) }
  match copy @plan {
    :following(spot) => :following(spot)
    :searching(spot) if pose.spot.distance_to(spot) > 100.0 => :searching(spot)
    else => :searching(@guess(senses))
  }
}

fn Instinct.should_set_out(self, senses: Senses) -> Bool {
  (spot, crossing) = (senses.pose.spot, senses.crossing)
  if @plan is :setting_out and crossing.ground_at(spot) == :water { return true }

  // A hawk that's bound for the island needs height to search with when it gets there. One that
  // has made up its mind doesn't turn back for a few meters.
  for_search = if crossing.is_island_next(spot) { 130.0 } else { 0.0 }
  resolve = if @plan is :setting_out { 50.0 } else { 0.0 }
  senses.pose.height + resolve > height_to_cross(spot, crossing) + @temper.caution + for_search
}

// The guess drifts with the wind, and is drawn toward wherever the air pushes hardest.
fn Instinct.keep_circling(edit self, circle: Circle, senses: Senses) -> Plan {
  if circle.seconds_unrewarded > @temper.patience {
    @gave_up_at = circle.center
    return :undecided
  }

  pull = (senses.pose.spot - circle.center) * ((senses.lift - circle.usual_lift) * 0.035)
  :circling(Circle {
    center: circle.center + (pull + senses.crossing.wind() * 0.7) * tick,
    usual_lift: mix(circle.usual_lift, senses.lift, tick / 10.0),
    seconds_unrewarded: max(circle.seconds_unrewarded + wear_on_patience(senses) * tick, 0.0),
  })
}

// Good lift restores a hawk's patience, and scraps make it last. A high hawk can afford to be
// choosy.
fn wear_on_patience(senses: Senses) -> F64 {
  if senses.lift > useful_lift { return -1.0 }
  choosiness = max(senses.pose.height / 200.0, 1.0).powi(2)
  if senses.lift > tempting_lift { choosiness * 0.6 } else { choosiness }
}

fn Instinct.is_tired_of(self, spot: Vector) -> Bool {
  @gave_up_at is some(place) and place.distance_to(spot) < 250.0
}

// Where to join the most promising hawk in sight, if any is worth the trip.
fn Instinct.choose_leader(self, senses: Senses) -> Vector? {
  leader = try senses.others.max_by(other => @promise_of(other, senses.pose))
  if @promise_of(leader, senses.pose) <= 0.0 { return none }
  center =
    leader.spot + along(leader.heading + leader.bank.sign() * pi / 2.0) * @temper.circle_radius

  // The leader has drifted on its way up, so a hawk that's below it aims upwind.
  center - senses.crossing.wind() * ((leader.height - senses.pose.height) / 4.0)
}

fn Instinct.promise_of(self, other: Pose, own: Pose) -> F64 {
  if not other.is_banked() or other.is_flapping() or @is_tired_of(other.spot) { return 0.0 }
  backtrack = max(own.spot.y - other.spot.y, 0.0)
  trouble = own.spot.distance_to(other.spot) + backtrack * 2.0 + (other.height - own.height).abs()
  other.climb + @temper.credulity - trouble / 350.0
}

// With nobody to follow, it tries some land further on.
fn Instinct.guess(edit self, senses: Senses) -> Vector {
  spot = senses.pose.spot
  across = pick(edit @whim, -1.0, 1.0)
  if senses.crossing.has_island and spot.y > cape.y + 1000.0 {
    return senses.crossing.island_center() + along(across * pi) * 380.0
  }

  Vector {
    x: across * 750.0,
    y: min(spot.y + 900.0, cape.y - 250.0) - pick(edit @whim, 0.0, 600.0),
  }
}

fn bank_toward(spot: Vector, senses: Senses) -> F64 {
  heading = heading_for(senses.pose.spot, spot, senses.crossing.wind())
  (turn_between(senses.pose.heading, heading) * 0.9).clamp(-0.8, 0.8)
}

// It holds the bank of a steady circle, and cuts in or swings out to stay on it.
fn Instinct.bank_around(self, center: Vector, pose: Pose) -> F64 {
  inward = center - pose.spot
  cut = (inward.length() / @temper.circle_radius - 1.0).clamp(-1.0, 1.4)
  heading = inward.heading() - @temper.hand * (pi / 2.0 - cut)
  steady = @temper.hand * airspeed / @temper.circle_radius / fastest_turn
  steady + turn_between(pose.heading, heading) * 1.2
}
