// Chimes for a climb, a thump for a flap, and a flourish for the far shore.
import browser
import storage
import ./game
import ./rules/tune { note, note_for_climb }

live setting = storage.slot("sound", true)
pub live is_on = @setting.value

// A browser allows sound only after a click or a key press, so this is made for the first note.
var audio: AudioContext? = none

pub fn toggle() { @setting.set(not @is_on) }

task chime_while_climbing {
  run while game.scene == :flying and game.player.pose.is_soaring()

  loop {
    play(note_for_climb(game.player.pose.climb), 0.07, 0.9)
    await sleep(300ms)
  }
}

task thump_while_flapping {
  run while game.scene == :flying and game.player.pose.is_flapping()

  loop {
    play(85.0, 0.25, 0.3)
    await sleep(800ms)
  }
}

task greet_the_far_shore {
  run while game.flight.ending == some(:across)

  for step in [3, 5, 7, 8, 10] {
    play(note(step), 0.09, 2.2)
    await sleep(150ms)
  }
}

fn play(frequency: F64, loudness: F64, seconds: F64) {
  if not @is_on { return }
  if @audio is none and window.supports("AudioContext") { @audio = AudioContext() }
  context = @audio else return
  now = context.current_time
  tone = OscillatorNode(context, frequency: frequency, type: :triangle)
  volume = GainNode(context)
  volume.gain.set_value_at_time(0.0, now)
  volume.gain.linear_ramp_to_value_at_time(loudness, now + 0.02)
  volume.gain.exponential_ramp_to_value_at_time(0.0005, now + seconds)
  tone.connect(volume)
  volume.connect(context.destination)
  tone.start(now)
  tone.stop(now + seconds)
}
