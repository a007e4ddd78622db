// A line of advice for the player. Like the other hawks, it goes only by what can be felt and seen.
import ./crossing { Crossing }
import ./hawk { Hawk, Pose, height_to_cross }

pub table Advice | words: Str {
  take_off       | "Hawks with gold trails are climbing. Pick some out, then flap to take off."
  search         | "Glide to hawks with gold trails. Those with pale ones are sinking."
  turn           | "The air is lifting you. Hold a turn!"
  tighten        | "Tighten the turn, to stay in the core."
  recenter       | "You’re half in it. Level out for a moment when you face the gold side of your trail."
  stay           | "Climbing. The column leans, so drift with it."
  leave          | "This circle isn’t paying. Look for hawks that are climbing."
  low            | "You’re low! Flap, find lift, or fly into a crag to roost."
  set_out        | "You have the height. Make for the land across the water."
  glide          | "Hold your line, and save your flaps."
  short          | "You’re short of height for this glide. Each flap buys 15 m."
}

// Advice goes by about one circle's worth of flying, so that it doesn't flicker.
pub const memory_seconds = 20.0

// `trail` is the hawk's latest poses.
pub fn advise(hawk: Hawk, trail: [Pose], crossing: Crossing) -> Advice {
  pose = hawk.pose
  spare_height = pose.height - height_to_cross(pose.spot, crossing)
  soaring = share_of(trail, it => it.is_soaring())
  if hawk.status == :perched { return :take_off }
  if crossing.ground_at(pose.spot) == :water and soaring == 0.0 {
    return if spare_height >= 0.0 { :glide } else { :short }
  }

  // A hawk that's bound for the island needs height to search with when it gets there.
  if spare_height > (if crossing.is_island_next(pose.spot) { 140.0 } else { 30.0 }) {
    return :set_out
  }

  if pose.height < 60.0 and soaring == 0.0 { return :low }
  if share_of(trail, it => it.is_circling()) < 0.6 {
    return if pose.is_soaring() { :turn } else { :search }
  }

  if soaring < 0.1 { return :leave }
  if soaring < 0.85 { return :recenter }
  if pose.bank.abs() < 0.75 { :tighten } else { :stay }
}

fn share_of(trail: [Pose], is_counted: fn(Pose) -> Bool) -> F64 {
  F64(trail.count(is_counted)) / F64(max(trail.size, 1))
}
