// The air and every hawk in it. This is the only place where the two meet.
//
// A crossing and a *date*, which is any whole number, decide the air and the flock. The page and
// its address say "day 12" for a date, but in the code a *day* is one of a migration's five.
import random { Rng }
import ./air { Air, dawn }
import ./blend { pick }
import ./crossing { Crossing, Roost, home_roost }
import ./hawk { Command, Condition, Hawk, Pose, tick }
import ./instinct { Instinct, Senses, Temper }
import ./vector { Vector }

pub const flock_size = 72

// The ticks from dawn to 0:00.
const head_start = 1200
expect dawn + F64(head_start) * tick == 0.0

// The meters within which one hawk can tell what another is doing.
pub const eyesight = 1100.0

// What the README says that a hawk sees. It has its own figure, so that it can judge `eyesight`.
spec fn seen_from(own: Pose, others: [Pose]) -> [Pose] {
  others.filter(other => 0.0 < own.spot.distance_to(other.spot) <= 1100.0)
}

pub fn in_sight(own: Pose, others: [Pose]) -> List<Pose> {
  claim identical(result, seen_from(own, others))

  others.filter(other => 0.0 < own.spot.distance_to(other.spot) <= eyesight)
}

pub data Migrant { hawk: Hawk, instinct: Instinct }

// One that starts far back is higher, so that it has the height to glide in.
fn Migrant.arriving(y: F64, edit rng: Rng) -> Migrant {
  spot = Vector { x: pick(edit rng, -700.0, 700.0), y }
  Migrant {
    hawk: Hawk.arriving(Pose { spot, height: pick(edit rng, 130.0, 230.0) + max(-y, 0.0) / 10.0 }),
    instinct: Instinct(Temper.drawn(edit rng), rng.below(1_000_000)),
  }
}

pub fn Migrant.after_tick(take self, air: Air, time: F64, others: [Pose]) -> Migrant {
  // A migrant's reserve keeps the same rule as the player's.
  claim result.hawk.flaps_granted() == old @hawk.flaps_granted()
    or result.hawk.is_at_roost(air.crossing)

  pose = @hawk.pose
  lift = air.lift_at(pose.spot, pose.height, time)
  senses = Senses { pose, lift, others: in_sight(pose, others), crossing: air.crossing }
  @hawk.step(@instinct.decide(senses), lift, air.crossing)
  self
}

// A hawk has no knowledge of hidden lift. Put it under two skies that feel the same where it is,
// and it thinks and flies the same in both, however they differ elsewhere.
pub proof fn hidden_lift_is_ignored(migrant: Migrant, a: Air, b: Air, time: F64, others: [Pose]) {
  spec pose = migrant.hawk.pose

  require a.crossing == b.crossing
  require identical(
    a.lift_at(pose.spot, pose.height, time),
    b.lift_at(pose.spot, pose.height, time),
  )

  claim identical(migrant.after_tick(a, time, others), migrant.after_tick(b, time, others))
}

// Hawks that are out of sight make no difference to a move, however many there are and whatever
// they're doing.
pub proof fn unseen_hawks_are_ignored(migrant: Migrant, air: Air, time: F64, a: [Pose], b: [Pose]) {
  require identical(seen_from(migrant.hawk.pose, a), seen_from(migrant.hawk.pose, b))

  claim identical(migrant.after_tick(air, time, a), migrant.after_tick(air, time, b))
}

pub type Sky {
  pub readonly player: Hawk,
  pub readonly air: Air,
  migrants: List<Migrant>,
  ticks: Int = 0,
  arrivals: Rng,
}
  // The replay's air is the air that was there all along.
  claim every method { identical(@air, old @air) }
  claim every method { @ticks >= old @ticks }
  // Whatever is done to the sky, a flap that the player has spent stays counted, and only a roost
  // gives it back.
  claim every method { @player.flaps_spent >= old @player.flaps_spent }
  claim every method {
    @player.flaps_granted() == old @player.flaps_granted() or @player.is_at_roost(@air.crossing)
  }

// Which of a date's streams of random numbers the columns and the flock are drawn from. To change
// one is to change the skies that people have shared.
fn air_stream(crossing: Crossing) -> Int { Int(crossing) }

fn flock_stream(crossing: Crossing) -> Int {
  if crossing == :sound { -1 } else { 0 }
}

// If they shared one, a hawk's place and temper would tell of the hidden columns.
claim every crossing: Crossing { flock_stream(crossing) != air_stream(crossing) }

fn Sky.at_dawn(take air: Air, date: Int) -> Sky {
  var arrivals = random.stream(date, flock_stream(air.crossing))
  migrants = List.filled_by(
    flock_size,
    _ => Migrant.arriving(pick(edit arrivals, -5500.0, 2200.0), edit arrivals),
  )
  Sky { player: Hawk.perched_on(home_roost), air, migrants, arrivals }
}

// The sky at time 0, when the flock is already up and the player is on the first roost.
pub fn Sky.new(crossing: Crossing, date: Int) -> Sky {
  claim identical(result.player, Hawk.perched_on(home_roost)) and result.air.crossing == crossing
  claim identical(result.air, air_of(crossing, date))

  Sky.opening(air_of(crossing, date), date, 0)
}

// One of a migration's flights starts on a roost at 0:00, or in the air so many ticks later.
pub type Start = roost(Roost) | aloft(condition: Condition, ticks: Size)

pub spec fn Sky.starts_at(self, start: Start) -> Bool {
  match start {
    :roost(roost) => identical(@player, Hawk.perched_on(roost)) and @ticks_of_day() == 0
    :aloft(condition, ticks) => @player.status == :flying
      and identical(@player.condition(), condition)
      and @ticks_of_day() == ticks
  }
}

pub fn Sky.migrating(crossing: Crossing, date: Int, start: Start) -> Sky {
  claim result.air.crossing == crossing and result.starts_at(start)

  // Its air is the single crossing's with the afternoon's changes, wherever and whenever it starts.
  claim identical(result.air, air_of(crossing, date).for_migration())

  (player, ticks) = match start {
    :roost(roost) => (Hawk.perched_on(roost), 0)
    :aloft(condition, ticks) => (Hawk.flying_on(condition), ticks)
  }

  Sky { ..Sky.opening(air_of(crossing, date).for_migration(), date, ticks), player }
}

fn air_of(crossing: Crossing, date: Int) -> Air {
  var weather = random.stream(date, air_stream(crossing))
  Air.drawn(crossing, edit weather)
}

// The sky so many ticks after 0:00. However late that is, the flock has the same head start.
fn Sky.opening(take air: Air, date: Int, ticks: Size) -> Sky {
  spec crossing = old air.crossing

  claim identical(result.player, Hawk.perched_on(home_roost)) and result.air.crossing == crossing
  claim result.ticks_of_day() == ticks and identical(result.air, old air)

  var sky = Sky { ..Sky.at_dawn(air, date), ticks }
  while sky.ticks_of_day() < ticks {
    // The player waits on the roost meanwhile.
    invariant identical(sky.player, Hawk.perched_on(home_roost)) and sky.air.crossing == crossing
    invariant sky.ticks_of_day() <= ticks and identical(sky.air, old air)

    sky.step(Command {})
  }

  sky
}

pub fn Sky.ticks_of_day(self) -> Int { @ticks - head_start }
pub fn Sky.time(self) -> F64 { dawn + F64(@ticks) * tick }
pub fn Sky.crossing(self) -> Crossing { @air.crossing }
pub fn Sky.flock(self) -> List<Pose> { @migrants.map(migrant => migrant.hawk.pose) }

// The rise of the air under the player's wings.
pub fn Sky.felt_lift(self) -> F64 {
  @air.lift_at(@player.pose.spot, @player.pose.height, @time())
}

// Every hawk that's there to be seen.
spec fn Sky.poses(self) -> [Pose] { @migrants.map(migrant => migrant.hawk.pose) + [@player.pose] }

spec fn Sky.lift_under(self, hawk: Hawk) -> F64 {
  @air.lift_at(hawk.pose.spot, hawk.pose.height, @time())
}

pub fn Sky.step(edit self, command: Command) {
  // Each migrant makes its own move, from the air and the poses as they were before any hawk moved.
  claim @migrants.size == old @migrants.size
  claim every i, migrant in old @migrants {
    moved = migrant.after_tick(old @air, old @time(), old @poses())
    if moved.hawk.status == :flying { identical(@migrants[i], moved) }
  }

  // The player's hawk takes one step, in the lift that's under it, and nothing else changes it.
  claim identical(@player, old @player.after_step(command, @lift_under(@player), @air.crossing))
  claim if old @player.status == :perched and not command.flaps { identical(@player, old @player) }

  // The others watch the player too, and may follow.
  aloft = @flock() + [@player.pose]
  time = @time()
  @migrants = @migrants.map(migrant => migrant.after_tick(@air, time, aloft))
  replace_leavers(edit @migrants, edit @arrivals)
  @player.step(command, @felt_lift(), @crossing())
  @ticks += 1
}

// As one hawk leaves the sky, another comes in from behind. This isn't given the air, so the air
// can't decide where.
fn replace_leavers(edit migrants: List<Migrant>, edit arrivals: Rng) {
  for edit migrant in migrants {
    if migrant.hawk.status != :flying { migrant = Migrant.arriving(-1200.0, edit arrivals) }
  }
}

// A claim can't make a call that edits, so it uses this.
fn Sky.after_step(take self, command: Command) -> Sky {
  @step(command)
  self
}

// Swap a sky's air for any other that feels the same to each hawk, and a tick later nothing but the
// air is different.
pub proof fn hidden_lift_moves_no_hawk(sky: Sky, other_air: Air, command: Command) {
  spec other = Sky { ..sky, air: other_air }

  require other_air.crossing == sky.air.crossing and sky.ticks < Int.max_value()
  require identical(sky.lift_under(sky.player), other.lift_under(sky.player))
  require every migrant in sky.migrants {
    identical(sky.lift_under(migrant.hawk), other.lift_under(migrant.hawk))
  }

  claim identical(other.after_step(command), Sky { ..sky.after_step(command), air: other_air })
}

// Nor does the air decide where the flock begins.
pub proof fn hidden_lift_places_no_hawk(a: Air, b: Air, date: Int) {
  require a.crossing == b.crossing

  claim identical(Sky.at_dawn(b, date), Sky { ..Sky.at_dawn(a, date), air: b })
}
