// Hawks at the Narrows: a soaring game in which the flock is the only map of the air.
import widgets/dialog
import widgets/shortcuts { Command }
import ./game
import ./hud { Hud }
import ./menus { PauseDialog, Title }
import ./report { MigrationReport, Report }
import ./sound
import ./stage { Stage }
import ./timeline { Legend, Timeline }

type Shortcut = flap | pause | mute

const in_flight: List<Command<Shortcut>> = [
  Command { id: :flap, label: "Flap", keys: "space" },
  Command { id: :pause, label: "Pause", keys: "escape" },
  Command { id: :pause, label: "Pause", keys: "p" },
  Command { id: :mute, label: "Mute", keys: "m" },
]

var listener = shortcuts.Listener()

fn press_key(event: KeyEvent) {
  game.hold_key(event)
  if game.scene != :flying { return }
  shortcut = @listener.press(event, in_flight) else return

  // A key that's held down mustn't empty the reserve.
  if event.repeat { return }
  match shortcut {
    :flap => game.flap()
    :pause => game.pause()
    :mute => sound.toggle()
  }
}

view Page() {
  <main class="dark" on.keydown={press_key(event)} on.keyup={game.release_key(event)}>
    <Stage/>
    match game.scene {
      :title => <Title/>
      :flying | :paused => <Hud/>
      :replay => if game.flight.ending is some(ending) {
        <Legend/>
        if game.journey is some(journey) {
          <MigrationReport journey={journey}/>
        } else {
          <Report ending={ending}/>
        }
        <Timeline/>
      }
      :recap => if game.journey is some(journey) { <MigrationReport journey={journey}/> }
    }
    if game.scene == :paused { <PauseDialog/> }
    <dialog.ConfirmDialog/>
  </main>
}
