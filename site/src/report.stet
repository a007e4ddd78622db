// How the flight went.
import ./game
import ./replay
import ./route_map { RouteMap }
import ./rules/flight { Ending, Progress }
import ./rules/hindsight { highlights }
import ./rules/journal { Tally, score_of }
import ./rules/migration { Choice, Migration }
import ./rules/telling { day_story, ending_words, headline, outlook }
import ./rules/wording { clock, meters }

pub view Report(ending: Ending) {
  <section class="report glass" tabindex="-1" autofocus aria-label="Your flight">
    <p class="eyebrow">"{game.crossing.title} · day {game.flight.date}"</p>
    <h1>{ending_words(ending)}</h1>
    <Figures/>
    <Highlights/>
    <footer>
      <button class="primary" on.click={game.start()}>"Same sky again"</button>
      <button on.click={game.start_on_random_date()}>"New day"</button>
      <button on.click={game.go_to_title()}>"Crossings"</button>
    </footer>
  </section>
}

pub view MigrationReport(migration: Migration) {
  <section class="report migration glass" tabindex="-1" autofocus aria-label="Your migration">
    <p class="eyebrow" class.crowded={migration.today.is_short_of_light()}>
      "{migration.today.progress.crossing.title} · day {migration.date()}"
    </p>
    <h1>{headline(migration)}</h1>
    <div class="story">
      if migration.today.onward() is not none { <Remaining progress={migration.today.progress}/> }
      if score_of(migration) is some(score) { <Totals score={score}/> }
      <p id="outlook">{outlook(migration)}</p>
      <RouteMap migration={migration}/>
      if migration.is_over() { <Days migration={migration}/> }
      if game.scene == :replay {
        if not migration.is_over() { <Figures/> }
        <Highlights/>
      }
    </div>
    <footer>
      for choice in Choice.all.filter(it => migration.offers(it)) {
        <button class.primary={choice == migration.suggestion()} on.click={game.go_on(choice)}>
          {choice.label}
        </button>
      }
      if migration.is_over() {
        <button class="primary" on.click={game.start_on_random_date()}>"New migration"</button>
      }
      <button on.click={game.go_to_title()}>"Crossings"</button>
    </footer>
  </section>
}

view Remaining(progress: Progress) {
  <dl id="remaining">
    <div><dt>"Height"</dt><dd>{meters(progress.condition.height)}</dd></div>
    <div><dt>"Flaps left"</dt><dd>"{progress.condition.flaps_left}"</dd></div>
    <div><dt>"Light left"</dt><dd>{clock(progress.light_shown())}</dd></div>
  </dl>
}

view Totals(score: Tally) {
  <dl id="totals">
    <div><dt>"Days"</dt><dd>"{score.days}"</dd></div>
    <div><dt>"Flaps"</dt><dd>"{score.flaps}"</dd></div>
    <div><dt>"Time"</dt><dd>{clock(F64(score.seconds))}</dd></div>
  </dl>
}

view Days(migration: Migration) {
  <ol class="days" aria-label="The days">
    for i, day in migration.days() key i {
      flaps = day.progress.condition.flaps_spent.with_noun("flap", "flaps")
      <li class.lost={day.is_lost()}>
        <b>"Day {i + 1} · {flaps} · {clock(F64(day.progress.seconds()))}"</b>
        <p>{day_story(day)}</p>
      </li>
    }
  </ol>
}

view Figures() {
  <dl>
    <div><dt>"Time"</dt><dd>{clock(replay.end)}</dd></div>
    <div><dt>"Flaps"</dt><dd>"{game.player.flaps_spent}"</dd></div>
    <div><dt>"Highest"</dt><dd>{meters(game.flight.recording.greatest_height())}</dd></div>
  </dl>
}

view Highlights() {
  air = game.flight.revealed_air() else return

  <ol aria-label="Moments to replay">
    for i, highlight in highlights(game.flight.recording, air) key i {
      <li>
        <button
          class="plain"
          class.climb={highlight.event is :climbed(_, _)}
          on.click={replay.seek(highlight.time, plays: true)}
        >
          <time>{clock(highlight.time)}</time>
          <span>{highlight.event.words()}</span>
        </button>
      </li>
    }
  </ol>
}
