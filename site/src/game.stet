// The state of the game, and what the player can do to it.
import router
import storage
import ./rules/crossing { Crossing }
import ./rules/flight { Flight, Leg }
import ./rules/journal { Journal }
import ./rules/logbook { Logbook, Score }
import ./rules/migration { Choice, Migration, begin }
import ./rules/stick { Stick }

// `recap` is a kept migration's last report, which has no replay.
pub type Scene = title | flying | paused | replay | recap

pub var scene = Scene.title
pub var flight = Flight(first_crossing(), first_date())
pub live crossing = @flight.crossing()
pub live player = @flight.player()
var stick = Stick()
live saved = storage.slot("logbook", Logbook {})
pub live bests = @saved.value

pub var is_migration_chosen = router.query("crossing") == "migration"
live migrations = storage.slot("migration", Journal {})
pub live journal = @migrations.value

// The migration that this tab is flying or reporting on, as it was last saved.
pub var journey: Migration? = none

// A hawk that flies on hangs in the air until the player is ready.
pub var is_waiting = false

// A crossing and a date decide the air and the flock. The address names both, so a friend
// can be sent the same sky.
fn first_crossing() -> Crossing {
  Crossing.from_name(router.query("crossing") else "") else :sound
}

fn first_date() -> Int { router.query("day")?.to_int() else random_date() }
fn random_date() -> Int { 1 + Random.below(9999) }

pub fn choose(chosen: Crossing) {
  @is_migration_chosen = false
  @flight = Flight(chosen, @flight.date)
}

pub fn choose_migration() {
  choose(:sound)
  @is_migration_chosen = true
}

pub fn start() { start_on(@flight.date) }
pub fn start_new_date() { start_on(random_date()) }

fn start_on(date: Int) {
  @flight = Flight(@crossing, date)
  router.replace("?crossing={@crossing.name}&day={date}")
  show(:flying)
}

pub fn begin_migration() { begin_migration_on(@flight.date) }
pub fn begin_new_migration() { begin_migration_on(random_date()) }

fn begin_migration_on(first_date: Int) {
  (begun, leg) = begin(first_date)
  if not save_journey(@journal.latest, begun) { return }
  name_in_address(begun)
  fly(leg)
}

pub fn continue_migration() {
  latest = @journal.latest else return
  @journey = latest
  name_in_address(latest)
  show(:recap)
}

fn name_in_address(named: Migration) {
  router.replace("?crossing=migration&day={named.first_date}")
}

pub fn go_on(choice: Choice) {
  var next = @journey else return
  leg = next.choose(choice)
  if save_journey(@journey, next) { fly(leg) }
}

fn fly(leg: Leg) {
  @flight = Flight.migrating(leg)
  @is_waiting = leg.start is :aloft(_, _)
  show(:flying)
}

// If another tab has moved the migration on, this one saves nothing and goes back to the title.
fn save_journey(take seen: Migration?, take next: Migration) -> Bool {
  is_saved = @migrations.change(it => it.update(seen, next))
  if is_saved { @journey = next } else { go_to_title() }
  is_saved
}

task give_way_to_another_tab {
  run while @journey is not none and @journey != @journal.latest

  go_to_title()
}

pub fn go_to_title() {
  @flight = if @journey is some(left) {
    Flight(:sound, left.first_date)
  } else {
    Flight(@crossing, @flight.date)
  }

  @journey = none
  @is_waiting = false
  show(:title)
}

// Whatever was held is let go, since its release may go to a dialog or to another window.
fn show(next: Scene) {
  @scene = next
  @stick = Stick()
}

// Leaving the page pauses it, so a day that's cut short is listed with its flaps and its time.
pub fn pause() {
  if @scene == :flying and save_progress() { show(:paused) }
}

pub fn resume() { show(:flying) }

pub fn abandon() {
  @flight.abandon()
  finish()
}

// A migration's flight is saved before its air is shown.
fn finish() {
  if @flight.score() is some(score) { save_score(score) }
  if save_progress() { show(:replay) }
}

fn save_progress() -> Bool {
  var next = @journey else return true
  next.record(@flight.progress())
  save_journey(@journey, next)
}

task pause_when_away {
  loop {
    await Window.wait_for(["blur", "visibilitychange", "pagehide"])
    pause()
  }
}

pub fn advance(seconds: F64) {
  if @scene == :paused or @is_waiting { return }
  @flight.advance(seconds, @stick.bank())
  if @flight.ending is none { return }

  // The flock flies on behind the title, where nightfall just starts the day again.
  if @scene != :flying { @flight = Flight(@crossing, @flight.date) } else { finish() }
}

fn save_score(score: Score) {
  flown = @crossing
  @saved.change(it => it.enter(flown, score))
}

pub fn flap() {
  @is_waiting = false
  @flight.flap()
}

pub fn hold_key(event: KeyEvent) {
  if @scene != :flying or event.ctrl or event.meta or event.alt { return }
  if not @stick.hold_key(event.code) { return }
  @is_waiting = false
  event.prevent_default()
}

pub fn release_key(event: KeyEvent) { @stick.release_key(event.code) }

pub fn press(event: PointerEvent) {
  if event.button != 0 { return }
  @is_waiting = false
  @stick.press(event.id, offset_of(event), event.width)
}

pub fn slide(event: PointerEvent) { @stick.slide(event.id, offset_of(event), event.width) }
pub fn lift(event: PointerEvent) { @stick.lift(event.id) }
fn offset_of(event: PointerEvent) -> F64 { event.x - event.width / 2.0 }
