// The title screen and the pause dialog.
import widgets/dialog
import widgets/shortcuts { KeyCaps }
import ./game
import ./kept
import ./rules/crossing { Crossing }
import ./rules/hawk { full_reserve }
import ./rules/migration { Migration }
import ./rules/telling { warning, whereabouts }
import ./rules/wording { clock, kilometers }

table conditions(crossing: Crossing) -> Str {
  :sound   => "a light wind behind"
  :narrows => "a stiff crosswind"
  :skerry  => "upwind, by an island"
}

// The title only speaks of the kept migration while "The Migration" is chosen.
live migration = if game.is_migration_chosen { kept.journal.migration } else { none }
live can_continue = @migration is some(it) and not it.is_over()

pub view Title() {
  // With `autofocus`, each choice of a crossing could take the focus too.
  task focus_highlighted_button {
    Window.focus(if @can_continue { "continue" } else { "begin" })
  }

  <section class="title">
    <h1>"Hawks " <i>"at the"</i> " Narrows"</h1>
    <p>
      "No air rises from the sea, so win your height over land. You can’t see the rising air. "
      "You can see which hawks are " <strong>"climbing"</strong> "."
    </p>
    <div class="crossings" role="group" aria-label="Crossing">
      for crossing in Crossing.all {
        <button
          id={crossing.name}
          aria-pressed={crossing == game.crossing and not game.is_migration_chosen}
          on.click={game.choose_crossing(crossing)}
        >
          <b>{crossing.title}</b>
          <small>"{kilometers(crossing.width)}, {conditions(crossing)}"</small>
          if kept.logbook.best(crossing) is some(best) {
            <small class="best">
              "Your best: {best.flaps.with_noun("flap", "flaps")}, in {clock(F64(best.seconds))}"
            </small>
          }
        </button>
      }
      <button
        id="migration"
        aria-pressed={game.is_migration_chosen}
        on.click={game.choose_migration()}
      >
        <b>"The Migration"</b>
        <small>"all three, in five days"</small>
        if kept.journal.best is some(best) {
          <small class="best">
            "Your best: {best.days.with_noun("day", "days")}, {best.flaps.with_noun("flap", "flaps")}, "
            "in {clock(F64(best.seconds))}"
          </small>
        }
      </button>
    </div>
    <div class="starts">
      if @migration is some(migration) { <KeptMigration migration={migration}/> }
      <button id="begin" class.primary={not @can_continue} on.click={await begin()}>"Begin"</button>
    </div>
    <Controls/>
  </section>
}

view KeptMigration(migration: Migration) {
  if not migration.is_over() {
    <p id="kept">{whereabouts(migration)}</p>
    <button
      id="continue"
      class="primary"
      aria-describedby="kept"
      on.click={game.continue_migration()}
    >
      "Continue"
    </button>
  } else if migration.today.progress.ending is none {
    // The page was closed on the fifth day, so no report has said that it's over.
    <p id="kept">"Winter came when the fifth day was cut short"</p>
    <button aria-describedby="kept" on.click={game.continue_migration()}>"Last report"</button>
  }
}

fn begin() {
  if @can_continue and @migration is some(migration) {
    is_agreed = await dialog.confirm(
      "Replace your unfinished migration?",
      detail: "{whereabouts(migration)}.",
      accept: "Replace it",
      decline: "Keep it",
      is_destructive: true,
    )
    if not is_agreed { return }
  }

  game.start()
}

view Controls() {
  <ul class="controls">
    <li class="keys">
      <span><KeyCaps keys="left"/><KeyCaps keys="right"/></span>"Hold to bank and circle"
    </li>
    <li class="keys"><span><KeyCaps keys="down"/></span>"Hold as well to tighten the turn"</li>
    <li class="keys">
      <span><KeyCaps keys="space"/></span>"Flap, {full_reserve} times between roosts"
    </li>
    <li>"With a finger or a mouse, hold to one side of your hawk. Further out is tighter."</li>
  </ul>
}

pub view PauseDialog() {
  <dialog.Dialog aria-label="Paused" on.close={game.resume()} on.keydown={ignore_held_key(event)}>
    <h2>"Paused"</h2>
    <Controls/>
    if game.migration is some(migration) { <p class="stakes">{warning(migration)}</p> }
    <footer class="row">
      <button class="primary" autofocus on.click={game.resume()}>"Fly on"</button>
      <button on.click={game.abandon()}>"Give up and see the air"</button>
    </footer>
  </dialog.Dialog>
}

// A key that's still held from the flight mustn't end the pause.
fn ignore_held_key(event: KeyEvent) {
  if event.repeat and event.key is "Escape" | " " | "Enter" { event.prevent_default() }
}
