// What this tab is playing and showing, and how the player moves from one scene to the next.
import ./address
import ./kept
import ./rules/crossing { Crossing }
import ./rules/flight { Flight, Leg }
import ./rules/migration { Choice, Migration, begin }
import ./steering

// `recap` is a kept migration's last report, which has no replay.
pub type Scene = title | flying | paused | replay | recap

type Mode =
  | single_crossing
  // "The Migration" is chosen on the title, and hasn't yet been begun or continued.
  | before_migration
  // This lasts until the title is shown again, and holds the migration as this tab last saved it.
  | migrating(Migration)

pub var scene = Scene.title

var mode = if address.names_migration() { Mode.before_migration } else { :single_crossing }
pub live is_migration_chosen = @mode is not :single_crossing
pub live migration: Migration? = if @mode is :migrating(it) { it } else { none }

// Behind the title or a recap this is only a backdrop, and is a single crossing whatever the mode.
// In the other scenes, `flight.is_migrating` is true just when there's a `migration`.
pub var flight =
  Flight(address.named_crossing() else :sound, address.named_date() else random_date())

pub live crossing = @flight.crossing()
pub live player = @flight.player()

// A hawk that begins its flight in the air hangs there until the player is ready.
pub var is_waiting = false

// Every new flight comes through here, so none is left with the last one's wait.
fn set_flight(take next: Flight) {
  @is_waiting = next.player().status == :flying
  @flight = next
}

pub fn end_wait() { @is_waiting = false }

// Whatever was held is let go, since its release may go to a dialog or to another window.
fn show(next: Scene) {
  @scene = next
  steering.let_go()
}

pub fn choose_crossing(chosen: Crossing) {
  @mode = :single_crossing
  set_flight(Flight(chosen, @flight.date))
}

pub fn choose_migration() {
  @mode = :before_migration
  set_flight(Flight(:sound, @flight.date))
}

// These begin whichever is chosen, a single crossing or a new migration.
pub fn start() { start_on(@flight.date) }
pub fn start_on_random_date() { start_on(random_date()) }

fn random_date() -> Int { 1 + Random.below(9999) }

fn start_on(date: Int) {
  if @is_migration_chosen { start_migration(date) } else { start_crossing(date) }
}

fn start_crossing(date: Int) {
  set_flight(Flight(@crossing, date))
  address.name_crossing(@crossing, date)
  show(:flying)
}

fn start_migration(first_date: Int) {
  (next, leg) = begin(first_date)
  if not save_migration(kept.journal.migration, next) { return }
  address.name_migration(next)
  fly(leg)
}

pub fn continue_migration() {
  if kept.journal.migration is some(migration) {
    @mode = :migrating(migration)
    address.name_migration(migration)
    show(:recap)
  }
}

pub fn go_on(choice: Choice) {
  var next = @migration else return
  leg = next.choose(choice)
  if save_migration(@migration, next) { fly(leg) }
}

fn fly(leg: Leg) {
  set_flight(Flight.migrating(leg))
  show(:flying)
}

// If another tab has moved the migration on, this one saves nothing and goes back to the title.
fn save_migration(take seen: Migration?, take next: Migration) -> Bool {
  is_saved = kept.save_migration(seen, next)
  if is_saved { @mode = :migrating(next) } else { go_to_title() }
  is_saved
}

task give_way_to_another_tab {
  run while @migration is not none and @migration != kept.journal.migration

  go_to_title()
}

pub fn go_to_title() {
  if @migration is some(migration) {
    set_flight(Flight(:sound, migration.first_date))
    @mode = :before_migration
  } else {
    set_flight(Flight(@crossing, @flight.date))
  }

  show(:title)
}

pub fn advance(seconds: F64) {
  if @scene == :paused or @is_waiting { return }
  @flight.advance(seconds, steering.bank())
  if @flight.ending is none { return }

  // The flock flies on in a backdrop, where nightfall just starts the same sky again.
  if @scene == :flying { finish() } else { set_flight(Flight(@crossing, @flight.date)) }
}

pub fn flap() {
  end_wait()
  @flight.flap()
}

// Leaving the page pauses it, so a day that's cut short is listed with its flaps and its time.
pub fn pause() {
  if @scene == :flying and save_progress() { show(:paused) }
}

task pause_when_away {
  loop {
    await Window.wait_for(["blur", "visibilitychange", "pagehide"])
    pause()
  }
}

pub fn resume() { show(:flying) }

pub fn abandon() {
  @flight.abandon()
  finish()
}

// A migration's flight is saved before its air is shown.
fn finish() {
  if @flight.score() is some(score) { kept.save_score(@crossing, score) }
  if save_progress() { show(:replay) }
}

fn save_progress() -> Bool {
  var next = @migration else return true
  next.record(@flight.progress())
  save_migration(@migration, next)
}
