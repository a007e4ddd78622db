// The replay's controls, over a chart of the hawk's height.
import icons { Icon }
import ./game
import ./replay
import ./rules/chart
import ./rules/wording { clock, meters }

pub view Timeline() {
  live lines = chart.of(game.flight.recording, game.crossing)
  live height = game.flight.recording.frame_at(replay.time).player.height

  <section class="timeline glass" aria-label="Replay">
    <button
      class="icon primary"
      aria-label={if replay.is_playing { "Pause replay" } else { "Play replay" }}
      on.click={replay.play_or_pause()}
    >
      <Icon name={if replay.is_playing { icons.pause } else { icons.play }}/>
    </button>
    <div class="chart">
      <svg viewBox="0 0 {chart.width} {chart.height}" preserveAspectRatio="none" aria-hidden="true">
        <path class="land" d={@lines.over_land}/>
        <path class="water" d={@lines.over_water}/>
        <path class="sinking" d={@lines.sinking}/>
        <path class="soaring" d={@lines.soaring}/>
      </svg>
      <input
        type="range"
        aria-label="Time"
        min={replay.start.floor()}
        max={replay.end.ceil()}
        value={replay.time.ceil()}
        on.input={replay.seek(value)}
      />
    </div>
    <div class="pace">
      <span id="moment">"{clock(replay.time)} · {meters(@height)}"</span>
      <div class="segmented" role="group" aria-label="Speed">
        for speed in replay.speeds {
          <button
            class="small"
            aria-pressed={speed == replay.speed}
            on.click={replay.set_speed(speed)}
          >
            "{speed}×"
          </button>
        }
      </div>
    </div>
  </section>
}

pub view Legend() {
  <section class="legend" aria-label="Key">
    <h2>"The air that was there all along"</h2>
    <p>
      <span class="track">"Your track"</span>
      <span class="lift">"Rising air"</span>
      <span class="mistake">"Circling in nothing"</span>
    </p>
    <p>"Drag to look round. Scroll or pinch to zoom."</p>
    <p class="keys">"Or Tab to the sky, and press ← → + −"</p>
  </section>
}
