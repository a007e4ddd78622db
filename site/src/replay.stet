// The state of the replay: where in the flight it is, and how it's being looked at.
import math { pi }
import extra/gestures
import ./game
import ./paint/camera { Shot }
import ./rules/flight { usual_pace }
import ./rules/hawk { Pose }

pub const speeds = [1, 4, 12]
const usual_distance = 1250.0

pub var time = 0.0
pub var is_playing = true
pub var speed = 4
pub live start = game.flight.recording.start()
pub live end = game.flight.recording.end()

// The last moment of the flight is held while the light goes, and then the replay begins.
const fade_seconds = 1.5
var seconds_shown = 0.0
pub live darkness = min(@seconds_shown / fade_seconds, 1.0)

var heading = 0.0
var distance = usual_distance
var pointers = gestures.Pointers.new()

task rewind {
  restart on game.scene

  @time = @start
  @seconds_shown = 0.0
  @is_playing = true
  @distance = usual_distance
  @pointers = gestures.Pointers.new()

  // Looking across the wind shows the most of each column's lean.
  @heading = game.crossing.breeze_heading - game.crossing.breeze_heading.sign() * pi / 2.0
}

pub fn advance(seconds: F64) {
  is_fading = @darkness < 1.0
  @seconds_shown += seconds
  if is_fading or not @is_playing { return }
  @time = min(@time + seconds * usual_pace * F64(@speed), @end)
  @is_playing = @time < @end
}

pub fn play_or_pause() {
  if not @is_playing and @time >= @end { @time = @start }
  @is_playing = not @is_playing
}

pub fn set_speed(chosen: Int) { @speed = chosen }

pub fn seek(to: F64, plays: Bool = false) {
  @time = to.clamp(@start, @end)
  @is_playing = plays
}

pub fn shot_of(pose: Pose) -> Shot {
  Shot { spot: pose.spot, height: pose.height * 0.6, distance: @distance, heading: @heading }
}

pub fn press(event: PointerEvent) { @pointers.press(event) }

pub fn slide(event: PointerEvent) {
  if @pointers.move(event) is some(motion) { look(motion) }
}

pub fn lift(event: PointerEvent) { @pointers.cancel(event) }

pub fn look(motion: gestures.Motion) {
  @heading += motion.dx * 0.006
  @distance = (@distance / motion.scale).clamp(500.0, 3200.0)
}
