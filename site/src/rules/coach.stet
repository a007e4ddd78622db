// A line of advice for the player. Like the other hawks, it goes only by what can be felt and seen.
import ./crossing { Crossing }
import ./hawk { Hawk, Pose, glide_to }
import ./light { Light }
import ./prospect {
  Way, flaps_to_head_back, flaps_to_turn_back, is_arriving_at_island, prospect_of_glide,
  prospect_of_setting_out,
}

// What landing at a roost would do on a single crossing, on a migration's first four days, and on
// its fifth.
pub type Roosting = refills | ends_day | ends_migration

pub type Advice =
  | waiting(can_flap: Bool)
  | take_off
  | search
  | turn
  | tighten
  | recenter
  | stay
  | leave
  | low(can_flap: Bool, roosting: Roosting)
  | nightfall(names_crag: Bool)
  | set_out
  | glide(can_flap: Bool)
  | hold_course(can_flap: Bool)
  | within_reach(way: Way, more_flaps: Int)
  | turn_back(more_flaps: Int)
  | heading_back(more_flaps: Int)
  | out_of_reach

spec fn speaks_of_flaps(words: Str) -> Bool { words.contains("flap") or words.contains("Flap") }

spec fn speaks_of_roosts(words: Str) -> Bool { words.contains("roost") or words.contains("crag") }

spec fn Advice.flaps_asked(self) -> Int {
  match self {
    :within_reach(_, flaps) | :turn_back(flaps) | :heading_back(flaps) => flaps
    else => 0
  }
}

fn more_flaps(flaps: Int) -> Text { flaps.with_noun("more flap", "more flaps") }

table directions(way: Way) -> Str {
  :lighthouse    => "Aim for the lighthouse."
  :straight_on   => "Hold this heading."
  :nearest_shore => "Make for its nearest shore."
}

pub table Advice.words(self) -> Text {
  // Only these speak of flaps.
  claim if speaks_of_flaps(result) {
    self is :waiting(true) | :take_off | :low(true, _) | :glide(true) | :hold_course(true)
      or @flaps_asked() != 0
  }

  claim if speaks_of_roosts(result) {
    self is :low(_, :refills)
      or (self is :low(_, :ends_day) | :nightfall(true) and result.contains("ends the day"))
  }

  :waiting(true)               => "The sky waits for you. Steer or flap to fly on."
  :waiting(false)              => "The sky waits for you. Steer to fly on."
  :take_off                    => "Hawks with gold trails are climbing. Pick some out, then flap to take off."
  :search                      => "Glide to hawks with gold trails. Those with pale ones are sinking."
  :turn                        => "The air is lifting you. Hold a turn!"
  :tighten                     => "Tighten the turn, to stay in the core."
  :recenter                    => "You’re half in it. Level out for a moment when you face the gold side of your trail."
  :stay                        => "Climbing. The column leans, so drift with it."
  :leave                       => "This circle isn’t paying. Look for hawks that are climbing."
  :low(true, :refills)         => "You’re low! Flap, find lift, or fly into a crag to roost."
  :low(false, :refills)        => "You’re low! Find lift, or fly into a crag to roost."
  :low(true, :ends_day)        => "You’re low! Flap, find lift, or fly into a crag to roost, which ends the day."
  :low(false, :ends_day)       => "You’re low! Find lift, or fly into a crag to roost, which ends the day."
  :low(true, :ends_migration)  => "You’re low! Flap, or find lift."
  :low(false, :ends_migration) => "You’re low! Find lift."
  :nightfall(true)             => "Night will fall before you reach the land ahead. Roost on a crag, which ends the day."
  :nightfall(false)            => "Night will fall before you reach the land ahead."
  :set_out                     => "You have the height. Make for the lighthouse across the water."
  :glide(true)                 => "Aim for the lighthouse ahead, and save your flaps."
  :glide(false)                => "Aim for the lighthouse ahead."
  :hold_course(true)           => "You’ll reach land on this heading. Hold it, and save your flaps."
  :hold_course(false)          => "You’ll reach land on this heading. Hold it."
  :within_reach(way, 0)        => "You’ll have the height to reach the land ahead. {directions(way)}"
  :within_reach(way, flaps)    => "{more_flaps(flaps)} will get you to the land ahead. {directions(way)}"
  :turn_back(0)                => "You’re too low for this glide. Turn back."
  :turn_back(flaps)            => "You’re too low for this glide. Turn back. {more_flaps(flaps)} will get you to land."
  :heading_back(0)             => "You have the height to get back to land. Hold this heading."
  :heading_back(flaps)         => "{more_flaps(flaps)} will get you back to land. Hold this heading."
  :out_of_reach                => "You’re too low. Land is out of reach."
}

// Most advice goes by the last circle's worth of poses, so that it doesn't flicker. It takes a few
// circles to tell that a climb has stopped.
const poses_per_circle = 26
pub const memory_seconds = 55.0

// A hawk that's below this many meters, and has found no lift, is warned that it's low.
const low_height = 60.0

// The first line that applies is the one that's given, in the order of README.md's "The advice".
// `trail` is the hawk's latest poses, newest first.
pub fn advise(
  hawk: Hawk,
  trail: [Pose],
  crossing: Crossing,
  roosting: Roosting,
  is_waiting: Bool,
  light: Light,
) -> Advice {
  // A hawk that has no flaps left hears nothing of them.
  claim if hawk.flaps_left == 0 { not speaks_of_flaps(result.words()) }

  // A migrating hawk hears of a roost only with its cost, and on the last day not at all.
  claim if roosting != :refills and speaks_of_roosts(result.words()) {
    roosting == :ends_day and result.words().contains("ends the day")
  }

  // No hawk is asked for more than it has, in either direction.
  claim 0 <= result.flaps_asked() <= hawk.flaps_left

  // Nor is one told that it can just glide to the lighthouse, if night would fall first.
  claim if result is :set_out | :glide(_) {
    glide_to(hawk.pose, crossing.landfall(hawk.pose.spot), crossing).seconds <= light.seconds
  }

  // No rising column starts over water, so a hawk there is only sent to find one on the island.
  claim if result is :search | :leave | :low(_, _)
      and crossing.ground_at(hawk.pose.spot) == :water {
    crossing.has_island and hawk.pose.spot.distance_to(crossing.island_center()) < 1100.0
  }

  pose = hawk.pose
  can_flap = hawk.flaps_left > 0
  if is_waiting { return :waiting(can_flap) }
  if hawk.status == :perched { return :take_off }

  is_over_water = crossing.ground_at(pose.spot) == :water
  is_at_sea =
    is_over_water and not is_working_lift(pose, trail) and not is_arriving_at_island(hawk, crossing)
  if not is_at_sea and pose.height < low_height and not had_lift(trail) {
    return :low(can_flap, roosting)
  }

  ahead = if is_at_sea {
    prospect_of_glide(hawk, crossing, light)
  } else {
    prospect_of_setting_out(hawk, crossing, light)
  }

  match ahead {
    :short_of_height if is_at_sea => advise_way_back(hawk, crossing)
    :short_of_light => :nightfall(roosting == :ends_day and not is_over_water)
    :glide_to_lighthouse => if is_at_sea { :glide(can_flap) } else { :set_out }
    :glide_straight_on => :hold_course(can_flap)
    :flap(way, flaps) => :within_reach(way, flaps)
    :short_of_height => advise_on_lift(pose, trail)
  }
}

// This goes by height alone, so night may still fall on the way.
fn advise_way_back(hawk: Hawk, crossing: Crossing) -> Advice {
  if flaps_to_head_back(hawk, crossing) is some(flaps) { return :heading_back(flaps) }
  if flaps_to_turn_back(hawk, crossing) is some(flaps) { return :turn_back(flaps) }
  :out_of_reach
}

// How to find lift, or to make the most of it.
fn advise_on_lift(pose: Pose, trail: [Pose]) -> Advice {
  soaring = share_of(last_circle(trail), it => it.is_soaring())
  if share_of(last_circle(trail), it => it.is_banked()) < 0.6 {
    return if pose.is_soaring() { :turn } else { :search }
  }

  gain = pose.height - (trail.last()?.height else pose.height)
  is_stuck = share_of(trail, it => it.is_banked()) > 0.9 and gain < 10.0
  if soaring < 0.1 or is_stuck { return :leave }
  if soaring < 0.85 { return :recenter }
  if pose.bank.abs() < 0.75 { :tighten } else { :stay }
}

// A column's head may lean out over the water, and a hawk that's working it is left to climb.
fn is_working_lift(pose: Pose, trail: [Pose]) -> Bool {
  had_lift(trail)
    and (pose.is_soaring() or pose.is_banked())
    and advise_on_lift(pose, trail) is not :search | :leave
}

fn had_lift(trail: [Pose]) -> Bool { last_circle(trail).any(it => it.is_soaring()) }
fn last_circle(trail: [Pose]) -> [Pose] { trail[..min(trail.size, poses_per_circle)] }

fn share_of(trail: [Pose], is_counted: fn(Pose) -> Bool) -> F64 {
  F64(trail.count(is_counted)) / F64(max(trail.size, 1))
}
