// The state of the game, and what the player can do to it.
import router
import storage
import ./rules/crossing { Crossing }
import ./rules/flight { Flight }
import ./rules/logbook { Logbook, Score }
import ./rules/stick { Stick }

pub type Scene = title | flying | paused | replay

pub var scene = Scene.title
pub var flight = Flight(first_crossing(), first_day())
pub live crossing = @flight.crossing()
pub live player = @flight.player()
var stick = Stick()
live saved = storage.slot("logbook", Logbook {})
pub live bests = @saved.value

// A crossing and a day's number decide the air and the flock. The address names both, so a friend
// can be sent the same sky.
fn first_crossing() -> Crossing {
  Crossing.from_name(router.query("crossing") else "") else :sound
}

fn first_day() -> Int { router.query("day")?.to_int() else random_day() }
fn random_day() -> Int { 1 + Random.below(9999) }

pub fn choose(chosen: Crossing) { @flight = Flight(chosen, @flight.day) }

pub fn start() { start_day(@flight.day) }
pub fn start_new_day() { start_day(random_day()) }

fn start_day(day: Int) {
  @flight = Flight(@crossing, day)
  router.replace("?crossing={@crossing.name}&day={day}")
  show(:flying)
}

pub fn go_to_title() {
  choose(@crossing)
  show(:title)
}

// Whatever was held is let go, since its release may go to a dialog or to another window.
fn show(next: Scene) {
  @scene = next
  @stick = Stick()
}

pub fn pause() {
  if @scene == :flying { show(:paused) }
}

pub fn resume() { show(:flying) }

pub fn abandon() {
  @flight.abandon()
  show(:replay)
}

task pause_when_away {
  loop {
    await Window.wait_for(["blur", "visibilitychange"])
    pause()
  }
}

pub fn advance(seconds: F64) {
  if @scene == :paused { return }
  @flight.advance(seconds, @stick.bank())
  if @flight.ending is none { return }

  if @flight.score() is some(score) { save_score(score) }

  // The flock flies on behind the title, where nightfall just starts the day again.
  if @scene == :title { choose(@crossing) } else { show(:replay) }
}

fn save_score(score: Score) {
  flown = @crossing
  @saved.change(it => it.enter(flown, score))
}

pub fn flap() { @flight.flap() }

pub fn hold_key(event: KeyEvent) {
  if @scene != :flying or event.ctrl or event.meta or event.alt { return }
  if @stick.hold_key(event.code) { event.prevent_default() }
}

pub fn release_key(event: KeyEvent) { @stick.release_key(event.code) }

pub fn press(event: PointerEvent) {
  if event.button == 0 { @stick.press(event.id, offset_of(event), event.width) }
}

pub fn slide(event: PointerEvent) { @stick.slide(event.id, offset_of(event), event.width) }
pub fn lift(event: PointerEvent) { @stick.lift(event.id) }
fn offset_of(event: PointerEvent) -> F64 { event.x - event.width / 2.0 }
