// What lies over the sky during a flight.
import icons { Icon }
import ./game
import ./rules/coach { Roosting }
import ./rules/hawk { full_reserve, height_to_cross }
import ./rules/migration { Migration }
import ./rules/telling { day_words }
import ./rules/wording { climb_rate, clock, kilometers, meters }
import ./sound

const gauge_top = 800.0

pub view Hud() {
  <div class="hud">
    <Heights/>
    <div class="corner">
      <button
        class="icon"
        aria-label={if sound.is_on { "Mute" } else { "Unmute" }}
        on.click={sound.toggle()}
      >
        <Icon name={if sound.is_on { icons.volume_2 } else { icons.volume_x }}/>
      </button>
      <button class="icon" aria-label="Pause" on.click={game.pause()}>
        <Icon name={icons.pause}/>
      </button>
    </div>
    if game.migration is some(migration) { <Daylight migration={migration}/> }
    <Coach/>
    <FlapButton/>
  </div>
}

view Heights() {
  pose = game.player.pose
  needed = height_to_cross(pose.spot, game.crossing)

  <section class="heights glass" aria-label="Height">
    <div class="gauge" class.enough={pose.height >= needed}>
      <div class="level" style.height="{share_of_gauge(pose.height)}%"></div>
      <div class="mark" style.bottom="{share_of_gauge(needed)}%"></div>
    </div>
    <dl>
      <dt>"Height"</dt>
      <dd id="height">{meters(pose.height)}</dd>
      <dd id="climb" class.soaring={pose.is_soaring()}>
        if game.player.status == :perched { "At roost" } else { {climb_rate(pose.climb)} }
      </dd>
      <dt>
        if game.crossing.is_island_next(pose.spot) { "The island" } else { "Lighthouse" }
      </dt>
      <dd id="distance">{kilometers(pose.spot.distance_to(game.crossing.landfall(pose.spot)))}</dd>
      <dt>"Glide needs"</dt>
      <dd id="needed">{meters(needed)}</dd>
    </dl>
  </section>
}

fn share_of_gauge(height: F64) -> F64 { (min(height / gauge_top, 1.0) * 100.0).round_to(1) }

view Daylight(migration: Migration) {
  <section class="daylight glass" aria-label="Day and light">
    <p id="day">{day_words(migration.days_used())}</p>
    <dl><dt>"Light"</dt><dd id="light">{clock(game.flight.progress().light_shown())}</dd></dl>
  </section>
}

fn current_roosting() -> Roosting {
  migration = game.migration else return :refills
  if migration.is_last_day() { :ends_migration } else { :ends_day }
}

view Coach() {
  live trail = game.flight.recording.trail(:player, game.flight.frame(), coach.memory_seconds)
  live advice = coach.advise(
    game.player,
    @trail,
    game.crossing,
    roosting: current_roosting(),
    is_waiting: game.is_waiting,
    light: game.flight.progress().light(),
  )

  <p
    class="coach glass"
    class.urgent={@advice is :waiting(_) | :turn | :low(_, _) | :set_out}
    role="status"
  >
    {@advice.words()}
  </p>
}

view FlapButton() {
  // A second finger makes no click, so a pointer flaps as it goes down. The click is for a
  // keyboard.
  <button
    class="flap glass"
    on.pointerdown={if event.button == 0 { game.flap() }}
    on.click={if event.click_count == 0 { game.flap() }}
    aria-disabled={game.player.flaps_left == 0}
  >
    <span class="feathers">
      for i in 0..full_reserve {
        <span class.spent={i >= game.player.flaps_left}><Icon name={icons.feather}/></span>
      }
    </span>
    <span id="flaps">"Flap · {game.player.flaps_left} left"</span>
  </button>
}
