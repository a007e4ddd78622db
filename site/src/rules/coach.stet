// A line of advice for the player. Like the other hawks, it goes only by what can be felt and seen.
import ./crossing { Crossing }
import ./hawk {
  Glide, Hawk, Pose, glide_on_heading, glide_to, height_per_flap, height_to_cross, seconds_to_glide,
}
import ./light { Light }
import ./vector { Vector }

// What landing at a roost would do on a single crossing, on a migration's first four days, and on
// its fifth.
pub type Roosting = refills | ends_day | ends_migration

pub type Advice =
  | waiting(can_flap: Bool)
  | take_off
  | search
  | turn
  | tighten
  | recenter
  | stay
  | leave
  | low(can_flap: Bool, roosting: Roosting)
  | nightfall(names_crag: Bool)
  | set_out
  | glide(can_flap: Bool)
  | hold_course(can_flap: Bool)
  | within_reach(way: Way, more_flaps: Int)
  | turn_back(more_flaps: Int)
  | heading_back(more_flaps: Int)
  | out_of_reach

// A way to the land ahead.
pub table Way   | words: Str {
  lighthouse    | "Aim for the lighthouse."
  straight_on   | "Hold this heading."
  nearest_shore | "Make for its nearest shore."
}

spec fn speaks_of_flaps(words: Str) -> Bool { words.contains("flap") or words.contains("Flap") }

spec fn speaks_of_roosts(words: Str) -> Bool { words.contains("roost") or words.contains("crag") }

spec fn Advice.flaps_asked(self) -> Int {
  match self {
    :within_reach(_, flaps) | :turn_back(flaps) | :heading_back(flaps) => flaps
    else => 0
  }
}

fn more_flaps(flaps: Int) -> Text { flaps.with_noun("more flap", "more flaps") }

pub table Advice.words(self) -> Text {
  // Only these speak of flaps.
  claim if speaks_of_flaps(result) {
    self is :waiting(true) | :take_off | :low(true, _) | :glide(true) | :hold_course(true)
      or @flaps_asked() != 0
  }

  claim if speaks_of_roosts(result) {
    self is :low(_, :refills)
      or (self is :low(_, :ends_day) | :nightfall(true) and result.contains("ends the day"))
  }

  :waiting(true)               => "The sky waits for you. Steer or flap to fly on."
  :waiting(false)              => "The sky waits for you. Steer to fly on."
  :take_off                    => "Hawks with gold trails are climbing. Pick some out, then flap to take off."
  :search                      => "Glide to hawks with gold trails. Those with pale ones are sinking."
  :turn                        => "The air is lifting you. Hold a turn!"
  :tighten                     => "Tighten the turn, to stay in the core."
  :recenter                    => "You’re half in it. Level out for a moment when you face the gold side of your trail."
  :stay                        => "Climbing. The column leans, so drift with it."
  :leave                       => "This circle isn’t paying. Look for hawks that are climbing."
  :low(true, :refills)         => "You’re low! Flap, find lift, or fly into a crag to roost."
  :low(false, :refills)        => "You’re low! Find lift, or fly into a crag to roost."
  :low(true, :ends_day)        => "You’re low! Flap, find lift, or fly into a crag to roost, which ends the day."
  :low(false, :ends_day)       => "You’re low! Find lift, or fly into a crag to roost, which ends the day."
  :low(true, :ends_migration)  => "You’re low! Flap, or find lift."
  :low(false, :ends_migration) => "You’re low! Find lift."
  :nightfall(true)             => "Night will fall before you reach the land ahead. Roost on a crag, which ends the day."
  :nightfall(false)            => "Night will fall before you reach the land ahead."
  :set_out                     => "You have the height. Make for the lighthouse across the water."
  :glide(true)                 => "Aim for the lighthouse ahead, and save your flaps."
  :glide(false)                => "Aim for the lighthouse ahead."
  :hold_course(true)           => "You’ll reach land on this heading. Hold it, and save your flaps."
  :hold_course(false)          => "You’ll reach land on this heading. Hold it."
  :within_reach(way, 0)        => "You’ll have the height to reach the land ahead. {way.words}"
  :within_reach(way, flaps)    => "{more_flaps(flaps)} will get you to the land ahead. {way.words}"
  :turn_back(0)                => "You’re too low for this glide. Turn back."
  :turn_back(flaps)            => "You’re too low for this glide. Turn back. {more_flaps(flaps)} will get you to land."
  :heading_back(0)             => "You have the height to get back to land. Hold this heading."
  :heading_back(flaps)         => "{more_flaps(flaps)} will get you back to land. Hold this heading."
  :out_of_reach                => "You’re too low. Land is out of reach."
}

// Most advice goes by the last circle's worth of poses, so that it doesn't flicker. It takes a few
// circles to tell that a climb has stopped.
const poses_per_circle = 26
pub const memory_seconds = 55.0

// `trail` is the hawk's latest poses, newest first.
pub fn advise(
  hawk: Hawk,
  trail: [Pose],
  crossing: Crossing,
  roosting: Roosting,
  is_waiting: Bool,
  light: Light,
) -> Advice {
  // A hawk that has no flaps left hears nothing of them.
  claim if hawk.flaps_left == 0 { not speaks_of_flaps(result.words()) }

  // A migrating hawk hears of a roost only with its cost, and on the last day not at all.
  claim if roosting != :refills and speaks_of_roosts(result.words()) {
    roosting == :ends_day and result.words().contains("ends the day")
  }

  // No hawk is asked for more than it has, in either direction.
  claim 0 <= result.flaps_asked() <= hawk.flaps_left

  // Nor is one told that it can just glide to the lighthouse, if night would fall first.
  claim if result is :set_out | :glide(_) {
    glide_to(hawk.pose, crossing.landfall(hawk.pose.spot), crossing).seconds <= light.seconds
  }

  // No rising column starts over water, so a hawk there is only sent to find one on the island.
  claim if result is :search | :leave | :low(_, _)
      and crossing.ground_at(hawk.pose.spot) == :water {
    crossing.has_island and hawk.pose.spot.distance_to(crossing.island_center()) < 1100.0
  }

  pose = hawk.pose
  can_flap = hawk.flaps_left > 0
  if is_waiting { return :waiting(can_flap) }
  if hawk.status == :perched { return :take_off }
  nightfall = Advice.nightfall(roosting == :ends_day and crossing.ground_at(pose.spot) != :water)
  on_lift = advise_on_lift(pose, trail)
  had_lift = last_circle(trail).any(it => it.is_soaring())

  // A column's head may lean out over the water, and a hawk that's working it is left to climb.
  is_in_lift =
    had_lift and (pose.is_soaring() or pose.is_circling()) and on_lift is not :search | :leave
  if is_at_sea(hawk, crossing) and not is_in_lift {
    return advise_glide(hawk, crossing, light) else nightfall
  }

  if pose.height < 60.0 and not had_lift { return :low(can_flap, roosting) }
  if is_too_late(pose.spot, crossing, light) { return nightfall }

  // A hawk that's bound for the island needs height to search with when it gets there.
  spare_height = pose.height - height_to_cross(pose.spot, crossing)
  if spare_height > (if crossing.is_island_next(pose.spot) { 140.0 } else { 30.0 }) {
    if is_lighthouse_in_time(pose, crossing, light) { return :set_out }
    return advise_glide(hawk, crossing, light) else nightfall
  }

  on_lift
}

fn last_circle(trail: [Pose]) -> [Pose] { trail[..min(trail.size, poses_per_circle)] }

// How to find lift, or to make the most of it.
fn advise_on_lift(pose: Pose, trail: [Pose]) -> Advice {
  soaring = share_of(last_circle(trail), it => it.is_soaring())
  if share_of(last_circle(trail), it => it.is_circling()) < 0.6 {
    return if pose.is_soaring() { :turn } else { :search }
  }

  gain = pose.height - (trail.last()?.height else pose.height)
  is_stuck = share_of(trail, it => it.is_circling()) > 0.9 and gain < 10.0
  if soaring < 0.1 or is_stuck { return :leave }
  if soaring < 0.85 { return :recenter }
  if pose.bank.abs() < 0.75 { :tighten } else { :stay }
}

// Whether night would end every straight glide to the land ahead. The lighthouse is tried first,
// which settles it for most of the day.
fn is_too_late(from: Vector, crossing: Crossing, light: Light) -> Bool {
  not light.lasts(seconds_to_glide(crossing.landfall(from) - from, crossing))
    and not crossing.shores(:ahead, from)
      .any(spot => light.lasts(seconds_to_glide(spot - from, crossing)))
}

fn is_lighthouse_in_time(pose: Pose, crossing: Crossing, light: Light) -> Bool {
  light.lasts(glide_to(pose, crossing.landfall(pose.spot), crossing).seconds)
}

// Which way to glide to land. It's none if the hawk could reach the land ahead but for the night.
fn advise_glide(hawk: Hawk, crossing: Crossing, light: Light) -> Advice? {
  // `advise` relies on this, and is proved much sooner if it's settled here.
  claim if result is some(advice) {
    match advice {
      :glide(can_flap) =>
        can_flap == (hawk.flaps_left > 0) and is_lighthouse_in_time(hawk.pose, crossing, light)
      :hold_course(can_flap) => can_flap == (hawk.flaps_left > 0)
      :within_reach(_, flaps) | :turn_back(flaps) | :heading_back(flaps) =>
        0 <= flaps <= hawk.flaps_left
      else => advice == :out_of_reach
    }
  }

  pose = hawk.pose
  can_flap = hawk.flaps_left > 0
  has_height = pose.height >= height_to_cross(pose.spot, crossing)
  if has_height and is_lighthouse_in_time(pose, crossing, light) { return :glide(can_flap) }
  if glide_on_heading(pose, :ahead, pose.height, crossing) is some(glide)
      and light.lasts(glide.seconds) {
    return :hold_course(can_flap)
  }

  most_height = height_with(hawk, hawk.flaps_left)
  var ways: List<(Way, Glide)> = [
    (:lighthouse, glide_to(pose, crossing.landfall(pose.spot), crossing)),
  ]
  if glide_on_heading(pose, :ahead, most_height, crossing) is some(glide) {
    ways.push((:straight_on, glide))
  }

  for spot in crossing.shores(:ahead, pose.spot) {
    ways.push((:nearest_shore, glide_to(pose, spot, crossing)))
  }

  in_time = ways.filter(((_, glide)) => light.lasts(glide.seconds))
  choices = in_time.filter_map(((way, glide)) => (way, try flaps_for(hawk, glide.height)))

  // Nothing marks the nearest shore, so it's only preferred if it saves three flaps or more.
  best = choices.min_by(((way, flaps)) => if way == :nearest_shore { flaps + 2 } else { flaps })
  if best is some((way, flaps)) { return :within_reach(way, flaps) }

  // Only a lack of height sends it back, and that's by the panel's figure as well as by the ways.
  if has_height and in_time.is_empty() { return none }
  if ways.any(((_, glide)) => glide.height <= most_height) { return none }
  advise_way_back(hawk, crossing)
}

fn advise_way_back(hawk: Hawk, crossing: Crossing) -> Advice {
  straight_on = glide_on_heading(hawk.pose, :behind, height_with(hawk, hawk.flaps_left), crossing)
  if straight_on is some(glide) and flaps_for(hawk, glide.height) is some(flaps) {
    return :heading_back(flaps)
  }

  shore = crossing.shores(:behind, hawk.pose.spot)
  least = shore.map(spot => glide_to(hawk.pose, spot, crossing).height).min()
  if least is some(height) and flaps_for(hawk, height) is some(flaps) { return :turn_back(flaps) }
  :out_of_reach
}

// The height that a hawk can count on if it flaps this many more times.
fn height_with(hawk: Hawk, flaps: Int) -> F64 {
  hawk.pose.height + hawk.height_to_come() + F64(flaps) * height_per_flap
}

// This is none if the hawk hasn't enough left.
fn flaps_for(hawk: Hawk, height: F64) -> Int? {
  for flaps in 0..=hawk.flaps_left {
    if height_with(hawk, flaps) >= height { return flaps }
  }

  none
}

// A hawk that's gliding in to the island doesn't count, since it should be looking for lift.
fn is_at_sea(hawk: Hawk, crossing: Crossing) -> Bool {
  crossing.ground_at(hawk.pose.spot) == :water and not is_arriving(hawk, crossing)
}

// Whether it's beside the island, is getting nearer, and can get there without another flap.
fn is_arriving(hawk: Hawk, crossing: Crossing) -> Bool {
  spot = hawk.pose.spot
  center = crossing.island_center()
  crossing.has_island
    and not crossing.is_island_next(spot)
    and spot.distance_to(center) < 1100.0
    and hawk.pose.velocity(crossing).dot(center - spot) > 0.0
    and crossing.shores(:behind, spot)
      .any(it => glide_to(hawk.pose, it, crossing).height <= height_with(hawk, 0))
}

fn share_of(trail: [Pose], is_counted: fn(Pose) -> Bool) -> F64 {
  F64(trail.count(is_counted)) / F64(max(trail.size, 1))
}
