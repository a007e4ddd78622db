// How the flight went.
import ./game
import ./replay
import ./rules/flight { Ending }
import ./rules/hindsight { highlights }
import ./rules/wording { clock, meters }

table headline(ending: Ending) -> Str {
  :across    => "Across!"
  :grounded  => "Down in the fields"
  :ditched   => "Down in the sea"
  :benighted => "Night fell"
  :abandoned => "Flight given up"
  :roosted   => "Roosted for the night"
}

pub view Report(ending: Ending) {
  <section class="report glass" tabindex="-1" autofocus aria-label="Your flight">
    <p class="eyebrow">"{game.crossing.title} · day {game.flight.day}"</p>
    <h1>{headline(ending)}</h1>
    <Figures/>
    <Highlights/>
    <footer>
      <button class="primary" on.click={game.start()}>"Same sky again"</button>
      <button on.click={game.start_new_day()}>"New day"</button>
      <button on.click={game.go_to_title()}>"Crossings"</button>
    </footer>
  </section>
}

view Figures() {
  <dl>
    <div><dt>"Time"</dt><dd>{clock(replay.end)}</dd></div>
    <div><dt>"Flaps"</dt><dd>"{game.player.flaps_spent}"</dd></div>
    <div><dt>"Highest"</dt><dd>{meters(game.flight.recording.greatest_height())}</dd></div>
  </dl>
}

view Highlights() {
  air = game.flight.revealed_air() else return

  <ol aria-label="Moments to replay">
    for i, highlight in highlights(game.flight.recording, air) key i {
      <li>
        <button
          class="plain"
          class.climb={highlight.event is :climbed(_, _)}
          on.click={replay.seek(highlight.time, plays: true)}
        >
          <time>{clock(highlight.time)}</time>
          <span>{highlight.event.words()}</span>
        </button>
      </li>
    }
  </ol>
}
