// How the flight went.
import ./game
import ./rules/flight { Ending }

table headline(ending: Ending) -> Str {
  :across    => "Across!"
  :grounded  => "Down in the fields"
  :ditched   => "Down in the sea"
  :benighted => "Night fell"
  :abandoned => "Flight given up"
}

pub view Report(ending: Ending) {
  <section class="report glass" tabindex="-1" autofocus aria-label="Your flight">
    <p class="eyebrow">"{game.crossing.title} · day {game.flight.day}"</p>
    <h1>{headline(ending)}</h1>
    <footer>
      <button class="primary" on.click={game.start()}>"Same sky again"</button>
      <button on.click={game.start_new_day()}>"New day"</button>
      <button on.click={game.go_to_title()}>"Crossings"</button>
    </footer>
  </section>
}
