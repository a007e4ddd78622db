// One attempt at a crossing. It runs the sky by the player's clock, and records it.
import json { Json }
import ./air { Air, dusk }
import ./blend { ramp }
import ./crossing { Crossing, cape }
import ./hawk { Command, Condition, Hawk, Pose, tick }
import ./light { Light }
import ./logbook { Score }
import ./recording { Frame, Recording }
import ./sky { Sky, Start }
import ./vector { Vector }

// This many of the hawks' seconds pass in one of the player's.
pub const usual_pace = 4.0
const ticks_per_frame = 4
const ticks_per_second = 5
expect F64(ticks_per_second) * tick == 1.0

pub type Ending = across | grounded | ditched | benighted | abandoned | roosted
pub Ending is Json

// One of a migration's flights, before it's flown.
pub data Leg { crossing: Crossing, date: Int, start: Start }

// How far a flight has got, `ticks` after 0:00. `ending` is none if it hadn't ended.
pub data Progress {
  crossing: Crossing,
  ending: Ending? = none,
  spot: Vector,
  condition: Condition,
  ticks: Size = 0,
}

pub Progress is Json

// The whole seconds since 0:00.
pub fn Progress.seconds(self) -> Int { @ticks / ticks_per_second }
pub fn Progress.light(self) -> Light { Light { seconds: dusk - F64(@ticks) * tick } }

// The seconds of light as the page shows them, which is rounded up.
pub fn Progress.light_shown(self) -> F64 { dusk - F64(@seconds()) }

pub type Flight {
  pub readonly date: Int,
  // A migration's flight has the afternoon's air, is ended by a roost, and sets no crossing's best.
  pub readonly is_migrating: Bool,
  pub readonly recording: Recording,
  pub readonly ending: Ending? = none,
  sky: Sky,
  ticks: Int = 0,
  // The sky a tick ago, and the seconds that are left over after the last whole tick.
  previous: Frame,
  spare_seconds: F64 = 0.0,
  // Flaps that were asked for between ticks.
  flaps_wanted: Int = 0,
}
  claim @flaps_wanted >= 0
  // However many ticks a call runs, no flap comes back unless one of them ended at a roost.
  claim every method {
    @sky.player.flaps_granted() == old @sky.player.flaps_granted()
      or any Sky.step(sky, _) returned _ { sky.player.is_at_roost(sky.air.crossing) }
  }
  // A migrating hawk gets no flap back without ending its flight at a roost, and no light at all.
  claim every method { @is_migrating == old @is_migrating }
  claim every method {
    if @is_migrating and @sky.player.flaps_left > old @sky.player.flaps_left {
      @ending == some(:roosted)
    }
  }
  claim every method { @sky.ticks_of_day() >= old @sky.ticks_of_day() }
  claim if @ending == some(:roosted) { @is_migrating and @sky.player.status == :perched }
  // No flap is spent that the player didn't ask for.
  claim every method except [flap] {
    old @sky.player.flaps_spent <= @sky.player.flaps_spent
      and @sky.player.flaps_spent + @flaps_wanted <= old (@sky.player.flaps_spent + @flaps_wanted)
  }
  // An ending is final, so nobody can look at the air and then fly on.
  claim every pub method {
    if old @ending is not none { @ending == old @ending and identical(@sky, old @sky) }
  }
  claim every method { identical(@sky.air, old @sky.air) }
  // Only a hawk that got across is told so, and it always is.
  claim (@ending == some(:across)) == (@sky.player.status == :across)
  // The recording misses no landing or take-off, and it ends where the flight does.
  claim @recording.latest().status == @sky.player.status
  claim if @ending is not none { identical(@recording.latest().player, @sky.player.pose) }

pub fn Flight.new(crossing: Crossing, date: Int) -> Flight {
  claim result.sky.player.is_at_roost(crossing) and result.sky.player.flaps_left == 12
  claim result.sky.player.flaps_spent == 0 and result.flaps_wanted == 0
  claim result.ending is none and not result.is_migrating

  Flight.under(Sky(crossing, date), date)
}

pub fn Flight.migrating(leg: Leg) -> Flight {
  claim result.is_migrating and result.ending is none and result.flaps_wanted == 0
  claim result.crossing() == leg.crossing and result.sky.starts_at(leg.start)

  Flight.under(Sky.migrating(leg.crossing, leg.date, leg.start), leg.date, is_migrating: true)
}

fn Flight.under(take sky: Sky, date: Int, is_migrating: Bool = false) -> Flight {
  proved require not sky.player.has_finished()

  first = frame_of(sky)
  Flight { date, is_migrating, sky, recording: Recording(first), previous: first }
}

fn frame_of(sky: Sky) -> Frame {
  Frame {
    time: sky.time(),
    player: sky.player.pose,
    status: sky.player.status,
    flapped_height: sky.player.flapped_height(),
    flock: sky.flock(),
  }
}

pub fn Flight.crossing(self) -> Crossing { @sky.crossing() }

pub fn Flight.player(self) -> Hawk {
  // The hawk that the page shows is the one that the claims here are about.
  claim identical(result, @sky.player)

  @sky.player
}

pub fn Flight.progress(self) -> Progress {
  // What's kept between flights is what the hawk really had.
  claim identical(result.condition, @sky.player.condition()) and result.ticks == @sky.ticks_of_day()
  claim result.ending == @ending and result.crossing == @sky.air.crossing

  Progress {
    crossing: @crossing(),
    ending: @ending,
    spot: @sky.player.pose.spot,
    condition: @sky.player.condition(),
    ticks: @sky.ticks_of_day(),
  }
}

// This goes from 0 to 1 as night comes on.
pub fn Flight.darkness(self) -> F64 { ramp(@sky.time(), dusk - 600.0, dusk) }

// The sky as it should be drawn now, which is between two ticks.
pub fn Flight.frame(self) -> Frame {
  claim result.status == @sky.player.status

  Frame { ..@previous.toward(frame_of(@sky), @spare_seconds / tick), status: @sky.player.status }
}

// The air is a secret until the flight is over.
pub fn Flight.revealed_air(self) -> Air? {
  claim (result is none) == (@ending is none)
  claim if result is some(revealed) { identical(revealed, @sky.air) }

  if @ending is none { none } else { @sky.air }
}

pub fn Flight.score(self) -> Score? {
  // Only a single crossing scores, and it counts every flap, even one that a roost gave back.
  claim (result is not none) == (@sky.player.status == :across and not @is_migrating)
  claim if result is some(score) { score.flaps == @sky.player.flaps_spent }

  if @ending != some(:across) or @is_migrating { return none }
  Score { flaps: @sky.player.flaps_spent, seconds: @recording.duration().to_int_clamped() }
}

pub fn Flight.flap(edit self) {
  claim identical(self, Flight { ..old self, flaps_wanted: @flaps_wanted })
  claim @flaps_wanted == old @flaps_wanted + 1

  @flaps_wanted += 1
}

pub fn Flight.advance(edit self, real_seconds: F64, bank: F64) {
  @spare_seconds += real_seconds * pace(@sky.player.pose, @crossing())
  while @spare_seconds >= tick {
    @spare_seconds -= tick
    if @ending is none { @step(bank) }
  }
}

fn Flight.step(edit self, bank: F64) {
  spec was = old @sky.player
  spec does_flap = old @flaps_wanted > 0 and was.flaps_left > 0 and not was.has_finished()

  // Each tick answers one request, with a flap if there's one to spend.
  claim @sky.player.flaps_spent == was.flaps_spent + (if does_flap { 1 } else { 0 })
  claim @flaps_wanted == max(old @flaps_wanted - 1, 0)

  @previous = frame_of(@sky)
  @sky.step(Command { bank, flaps: @flaps_wanted > 0 })
  @flaps_wanted = max(@flaps_wanted - 1, 0)
  @ticks += 1
  ends_at_roost = @is_migrating and @previous.status == :flying
  @ending = ending_of(@sky.player.status, ends_at_roost, @sky.time() >= dusk)
  is_notable = @sky.player.status != @previous.status or @ending is not none
  if @ticks % ticks_per_frame == 0 or is_notable { @recording.add(frame_of(@sky)) }
}

pub fn Flight.abandon(edit self) {
  if @ending is not none { return }
  @ending = some(:abandoned)
  @recording.add(frame_of(@sky))
}

table ending_of(status: hawk.Status, ends_at_roost: Bool, is_dark: Bool) -> Ending? {
  :across   | _    | _     => some(:across)
  :grounded | _    | _     => some(:grounded)
  :ditched  | _    | _     => some(:ditched)
  :perched  | true | _     => some(:roosted)
  _         | _    | true  => some(:benighted)
  _         | _    | false => none
}

// Time runs faster high over open water, where there's little to decide.
fn pace(pose: Pose, crossing: Crossing) -> F64 {
  if crossing.ground_at(pose.spot) != :water { return usual_pace }
  from_land = min(pose.spot.y - cape.y, crossing.landfall(pose.spot).y - pose.spot.y)
  usual_pace * (1.0 + 1.2 * ramp(from_land, 200.0, 700.0) * ramp(pose.height, 50.0, 130.0))
}
