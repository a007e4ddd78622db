// Hawks at the Narrows: a soaring game in which the flock is the only map of the air.
import widgets/dialog
import widgets/shortcuts { Command }
import ./game
import ./hud { Hud }
import ./menus { PauseDialog, Title }
import ./report { MigrationReport, Report }
import ./sound
import ./stage { Stage }
import ./steering
import ./timeline { Legend, Timeline }

type Shortcut = flap | pause | mute

const in_flight: List<Command<Shortcut>> = [
  Command { id: :flap, label: "Flap", keys: "space" },
  Command { id: :pause, label: "Pause", keys: "escape" },
  Command { id: :pause, label: "Pause", keys: "p" },
  Command { id: :mute, label: "Mute", keys: "m" },
]

var listener = shortcuts.Listener()

fn press_key(event: KeyEvent) {
  if game.scene != :flying { return }
  if steering.hold_key(event) { game.end_wait() }
  shortcut = @listener.press(event, in_flight) else return

  // A key that's held down mustn't empty the reserve.
  if event.repeat { return }
  match shortcut {
    :flap => game.flap()
    :pause => game.pause()
    :mute => sound.toggle()
  }
}

view Page() {
  <main class="dark" on.keydown={press_key(event)} on.keyup={steering.release_key(event)}>
    <Stage/>
    match game.scene {
      :title => <Title/>
      :flying | :paused => <Hud/>
      :replay => if game.flight.ending is some(ending) {
        <Legend/>
        if game.migration is some(migration) {
          <MigrationReport migration={migration}/>
        } else {
          <Report ending={ending}/>
        }
        <Timeline/>
      }
      :recap => if game.migration is some(migration) { <MigrationReport migration={migration}/> }
    }
    if game.scene == :paused { <PauseDialog/> }
    <dialog.ConfirmDialog/>
  </main>
}
