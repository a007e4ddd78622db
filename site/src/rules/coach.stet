// A line of advice for the player. Like the other hawks, it goes only by what can be felt and seen.
import ./crossing { Crossing }
import ./hawk { Hawk, Pose, glides_across, height_to_cross }
import ./vector { Vector }

pub table Advice | words: Str {
  take_off       | "Hawks with gold trails are climbing. Pick some out, then flap to take off."
  search         | "Glide to hawks with gold trails. Those with pale ones are sinking."
  turn           | "The air is lifting you. Hold a turn!"
  tighten        | "Tighten the turn, to stay in the core."
  recenter       | "You’re half in it. Level out for a moment when you face the gold side of your trail."
  stay           | "Climbing. The column leans, so drift with it."
  leave          | "This circle isn’t paying. Look for hawks that are climbing."
  low            | "You’re low! Flap, find lift, or fly into a crag to roost."
  set_out        | "You have the height. Make for the lighthouse across the water."
  glide          | "Aim for the lighthouse ahead, and save your flaps."
  hold_course    | "You’ll reach land on this heading. Hold it, and save your flaps."
  short          | "You’re too low for this glide. Turn back, or buy 15 m with each flap."
}

// Most advice goes by the last circle's worth of poses, so that it doesn't flicker. It takes a few
// circles to tell that a climb has stopped.
const poses_per_circle = 26
pub const memory_seconds = 55.0

// `trail` is the hawk's latest poses, newest first.
pub fn advise(hawk: Hawk, trail: [Pose], crossing: Crossing) -> Advice {
  // A hawk that has no flaps left hears nothing of them.
  claim if hawk.flaps_left == 0 {
    not result.words.contains("flap") and not result.words.contains("Flap")
  }

  pose = hawk.pose
  spare_height = pose.height - height_to_cross(pose.spot, crossing)
  last_circle = trail[..min(trail.size, poses_per_circle)]
  soaring = share_of(last_circle, it => it.is_soaring())
  if hawk.status == :perched { return :take_off }
  if is_at_sea(pose.spot, crossing) and soaring == 0.0 {
    if spare_height >= 0.0 { return :glide }
    return if glides_across(pose, crossing) { :hold_course } else { :short }
  }

  // A hawk that's bound for the island needs height to search with when it gets there.
  if spare_height > (if crossing.is_island_next(pose.spot) { 140.0 } else { 30.0 }) {
    return :set_out
  }

  if pose.height < 60.0 and soaring == 0.0 { return :low }
  if share_of(last_circle, it => it.is_circling()) < 0.6 {
    return if pose.is_soaring() { :turn } else { :search }
  }

  gain = pose.height - (trail.last()?.height else pose.height)
  is_stuck = share_of(trail, it => it.is_circling()) > 0.9 and gain < 10.0
  if soaring < 0.1 or is_stuck { return :leave }
  if soaring < 0.85 { return :recenter }
  if pose.bank.abs() < 0.75 { :tighten } else { :stay }
}

// The water round the island doesn't count, since a hawk there should be looking for lift.
fn is_at_sea(spot: Vector, crossing: Crossing) -> Bool {
  is_by_island = crossing.has_island
    and not crossing.is_island_next(spot)
    and spot.distance_to(crossing.island_center()) < 1100.0
  crossing.ground_at(spot) == :water and not is_by_island
}

fn share_of(trail: [Pose], is_counted: fn(Pose) -> Bool) -> F64 {
  F64(trail.count(is_counted)) / F64(max(trail.size, 1))
}
