// The title screen and the pause dialog.
import widgets/dialog
import widgets/shortcuts { KeyCaps }
import ./game
import ./rules/crossing { Crossing }
import ./rules/hawk { full_reserve }
import ./rules/telling { warning }
import ./rules/wording { clock, kilometers }

table conditions(crossing: Crossing) -> Str {
  :sound   => "a light wind behind"
  :narrows => "a stiff crosswind"
  :skerry  => "upwind, by an island"
}

pub view Title() {
  <section class="title">
    <h1>"Hawks " <i>"at the"</i> " Narrows"</h1>
    <p>
      "No air rises from the sea, so win your height over land. You can’t see the rising air. "
      "You can see which hawks are " <strong>"climbing"</strong> "."
    </p>
    <div class="crossings" role="group" aria-label="Crossing">
      for crossing in Crossing.all {
        <button
          id={crossing.name}
          aria-pressed={crossing == game.crossing and not game.is_migration_chosen}
          on.click={game.choose(crossing)}
        >
          <b>{crossing.title}</b>
          <small>"{kilometers(crossing.width)}, {conditions(crossing)}"</small>
          if game.bests.best(crossing) is some(best) {
            <small class="best">
              "Your best: {best.flaps.with_noun("flap", "flaps")}, in {clock(F64(best.seconds))}"
            </small>
          }
        </button>
      }
      <button id="migration" aria-pressed={game.is_migration_chosen} on.click={game.choose_migration()}>
        <b>"The Migration"</b>
        <small>"all three, in five days"</small>
      </button>
    </div>
    <button class="primary" autofocus on.click={begin()}>"Begin"</button>
    <Controls/>
  </section>
}

fn begin() {
  if game.is_migration_chosen { game.begin_migration() } else { game.start() }
}

view Controls() {
  <ul class="controls">
    <li class="keys">
      <span><KeyCaps keys="left"/><KeyCaps keys="right"/></span>"Hold to bank and circle"
    </li>
    <li class="keys"><span><KeyCaps keys="down"/></span>"Hold as well to tighten the turn"</li>
    <li class="keys">
      <span><KeyCaps keys="space"/></span>"Flap, {full_reserve} times between roosts"
    </li>
    <li>"With a finger or a mouse, hold to one side of your hawk. Further out is tighter."</li>
  </ul>
}

pub view PauseDialog() {
  <dialog.Dialog aria-label="Paused" on.close={game.resume()} on.keydown={ignore_held_key(event)}>
    <h2>"Paused"</h2>
    <Controls/>
    if game.journey is some(journey) { <p class="stakes">{warning(journey)}</p> }
    <footer class="row">
      <button class="primary" autofocus on.click={game.resume()}>"Fly on"</button>
      <button on.click={game.abandon()}>"Give up and see the air"</button>
    </footer>
  </dialog.Dialog>
}

// A key that's still held from the flight mustn't end the pause.
fn ignore_held_key(event: KeyEvent) {
  if event.repeat and event.key is "Escape" | " " | "Enter" { event.prevent_default() }
}
