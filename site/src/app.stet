// Hawks at the Narrows: a soaring game in which the flock is the only map of the air.
import widgets/shortcuts { Command }
import ./game
import ./hud { Hud }
import ./menus { PauseDialog, Title }
import ./report { Report }
import ./stage { Stage }
import ./timeline { Legend, Timeline }

type Shortcut = flap | pause

const in_flight: List<Command<Shortcut>> = [
  Command { id: :flap, label: "Flap", keys: "space" },
  Command { id: :pause, label: "Pause", keys: "escape" },
  Command { id: :pause, label: "Pause", keys: "p" },
]

var listener = shortcuts.Listener()

fn press_key(event: KeyEvent) {
  game.hold_key(event)
  if game.scene != :flying { return }
  shortcut = @listener.press(event, in_flight) else return

  // A key that's held down mustn't empty the reserve.
  if event.repeat { return }
  match shortcut {
    :flap => game.flap()
    :pause => game.pause()
  }
}

view Page() {
  <main class="dark" on.keydown={press_key(event)} on.keyup={game.release_key(event)}>
    <Stage/>
    match game.scene {
      :title => <Title/>
      :flying | :paused => <Hud/>
      :replay => if game.flight.ending is some(ending) {
        <Legend/>
        <Report ending={ending}/>
        <Timeline/>
      }
    }
    if game.scene == :paused { <PauseDialog/> }
  </main>
}
