// Which land a hawk can get to, with the height, the flaps and the light that it has. This expects
// no lift on the way.
import ./crossing { Crossing }
import ./hawk {
  Glide, Hawk, glide_on_heading, glide_to, height_per_flap, height_to_cross, seconds_to_glide,
}
import ./light { Light }
import ./vector { Vector }

// A way to the land ahead.
pub type Way = lighthouse | straight_on | nearest_shore

// Whether a hawk can get to the land ahead, from the best case to the worst.
pub type Prospect =
  | glide_to_lighthouse
  | glide_straight_on
  // This may be no more flaps, if those that it has spent are still lifting it.
  | flap(way: Way, more_flaps: Int)
  | short_of_light
  | short_of_height

// The meters that a hawk should have to spare when it sets out. One that's bound for the island
// needs more, to search with when it gets there.
const spare_height = 30.0
const spare_height_for_island = 140.0

// This is for a hawk that could stay and climb, so it has to have height to spare, and its flaps
// don't count toward that.
pub fn prospect_of_setting_out(hawk: Hawk, crossing: Crossing, light: Light) -> Prospect {
  spot = hawk.pose.spot
  if not has_light_for_any_glide(spot, crossing, light) { return :short_of_light }
  wanted = if crossing.is_island_next(spot) { spare_height_for_island } else { spare_height }
  if hawk.pose.height - height_to_cross(spot, crossing) > wanted {
    prospect_of_glide(hawk, crossing, light)
  } else {
    :short_of_height
  }
}

// This allows no time for a turn, since the hawk may leave on any heading. The lighthouse is tried
// first, which settles it for most of the day.
fn has_light_for_any_glide(from: Vector, crossing: Crossing, light: Light) -> Bool {
  light.lasts(seconds_to_glide(crossing.landfall(from) - from, crossing))
    or crossing.shores(:ahead, from).any(to => light.lasts(seconds_to_glide(to - from, crossing)))
}

// This is for a hawk that has to go now, with all that it has.
pub fn prospect_of_glide(hawk: Hawk, crossing: Crossing, light: Light) -> Prospect {
  // The claims on `advise` rely on these, and are proved much sooner if they're settled here.
  claim if result == :glide_to_lighthouse {
    glide_to(hawk.pose, crossing.landfall(hawk.pose.spot), crossing).seconds <= light.seconds
  }

  claim if result is :flap(_, flaps) { 0 <= flaps <= hawk.flaps_left }

  pose = hawk.pose
  to_lighthouse = glide_to(pose, crossing.landfall(pose.spot), crossing)
  has_panel_height = pose.height >= height_to_cross(pose.spot, crossing)
  if has_panel_height and light.lasts(to_lighthouse.seconds) { return :glide_to_lighthouse }
  if glide_on_heading(pose, :ahead, pose.height, crossing) is some(glide)
      and light.lasts(glide.seconds) {
    return :glide_straight_on
  }

  ways = ways_ahead(hawk, to_lighthouse, crossing)
  in_time = ways.filter(((_, glide)) => light.lasts(glide.seconds))
  in_reach = in_time.filter_map(((way, glide)) => (way, try flaps_for(hawk, glide.height)))

  // Nothing marks the nearest shore, so it's only preferred if it saves three flaps or more.
  best = in_reach.min_by(((way, flaps)) => if way == :nearest_shore { flaps + 2 } else { flaps })
  if best is some((way, flaps)) { return :flap(way, flaps) }

  // No way will do, and it's the light that's to blame if the hawk has the height for one. The
  // panel's figure leaves out the turn, so it's only taken at its word if no way is in time.
  has_height = ways.any(((_, glide)) => glide.height <= most_height(hawk))
    or (has_panel_height and in_time.is_empty())
  if has_height { :short_of_light } else { :short_of_height }
}

// Each way to the land ahead, and what it takes. Of two that take as many flaps, the first is
// chosen.
fn ways_ahead(hawk: Hawk, to_lighthouse: Glide, crossing: Crossing) -> List<(Way, Glide)> {
  var ways: List<(Way, Glide)> = [(:lighthouse, to_lighthouse)]
  if glide_on_heading(hawk.pose, :ahead, most_height(hawk), crossing) is some(glide) {
    ways.push((:straight_on, glide))
  }

  for spot in crossing.shores(:ahead, hawk.pose.spot) {
    ways.push((:nearest_shore, glide_to(hawk.pose, spot, crossing)))
  }

  ways
}

// The flaps that would get a hawk to the land behind on the heading that it has, if any would.
pub fn flaps_to_head_back(hawk: Hawk, crossing: Crossing) -> Int? {
  glide = try glide_on_heading(hawk.pose, :behind, most_height(hawk), crossing)
  flaps_for(hawk, glide.height)
}

// The flaps that would get it to the nearest shore behind, if any would.
pub fn flaps_to_turn_back(hawk: Hawk, crossing: Crossing) -> Int? {
  shore = crossing.shores(:behind, hawk.pose.spot)
  flaps_for(hawk, try shore.map(spot => glide_to(hawk.pose, spot, crossing).height).min())
}

// A hawk within this many meters of the island's middle is beside it.
const beside_island = 1100.0

// Whether it's beside the island, is getting nearer, and can get there without another flap.
pub fn is_arriving_at_island(hawk: Hawk, crossing: Crossing) -> Bool {
  spot = hawk.pose.spot
  center = crossing.island_center()
  crossing.has_island
    and not crossing.is_island_next(spot)
    and spot.distance_to(center) < beside_island
    and hawk.pose.velocity(crossing).dot(center - spot) > 0.0
    and crossing.shores(:behind, spot)
      .any(it => glide_to(hawk.pose, it, crossing).height <= height_with(hawk, 0))
}

// The height that a hawk can count on if it flaps this many more times.
fn height_with(hawk: Hawk, flaps: Int) -> F64 {
  hawk.pose.height + hawk.height_to_come() + F64(flaps) * height_per_flap
}

fn most_height(hawk: Hawk) -> F64 { height_with(hawk, hawk.flaps_left) }

// This is none if the hawk hasn't enough left.
fn flaps_for(hawk: Hawk, height: F64) -> Int? {
  for flaps in 0..=hawk.flaps_left {
    if height_with(hawk, flaps) >= height { return flaps }
  }

  none
}
