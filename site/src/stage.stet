// The canvas that fills the window, and the loop that moves the game and paints it.
import browser
import extra/gestures
import ./game
import ./paint/backdrop { paint_night }
import ./paint/brush { Pen }
import ./paint/camera { Camera, Screen, Shot }
import ./paint/columns { paint_air, paint_mistake }
import ./paint/flock { paint_flock, paint_own_hawk }
import ./paint/overhead { paint_overhead }
import ./paint/scenery { Scenery }
import ./paint/shores
import ./replay
import ./rules/crossing { home_roost }
import ./rules/hindsight { mistaken_hawks }
import ./rules/vector { Vector }
import ./steering

// The meters from the camera to the hawk during a flight.
const flying_distance = 520.0

live landscape = Scenery(game.crossing)
live land = shores.outlines(game.crossing, 0.0)
live air = game.flight.revealed_air()
live is_replay = game.scene == :replay
var shot = Shot { spot: home_roost.spot, height: home_roost.height, distance: flying_distance }

pub view Stage() {
  <canvas
    id="sky"
    role="img"
    aria-label="Hawks over a cape, with the strait beyond"
    tabindex={if @is_replay { some(0) } else { none }}
    on.keydown={look_by_key(event)}
    on.pointerdown={press(event)}
    on.pointermove={if @is_replay { replay.slide(event) } else { steering.slide(event) }}
    on.pointerup={lift(event)}
    on.pointercancel={lift(event)}
    on.wheel={zoom(event)}
    on.contextmenu={event.prevent_default()}
    on.mount={await run(element)}
  ></canvas>
}

fn press(event: PointerEvent) {
  if @is_replay { return replay.press(event) }
  if steering.press(event) { game.end_wait() }
}

fn lift(event: PointerEvent) {
  if @is_replay { replay.lift(event) } else { steering.lift(event) }
}

fn zoom(event: PointerEvent) {
  if not @is_replay { return }
  event.prevent_default()
  replay.look(gestures.wheel(event, always_zooms: true))
}

fn look_by_key(event: KeyEvent) {
  if not @is_replay { return }

  // An arrow is worth a drag of 40 pixels, whatever the window's size.
  motion = gestures.key(event, 400.0, 400.0) else return
  event.prevent_default()
  replay.look(motion)
}

fn run(canvas: HTMLCanvasElement) {
  pen = canvas.get_context("2d") else return
  var last_frame = await Window.next_frame()
  loop {
    now = await Window.next_frame()

    // A hidden tab gets no frames, so a long gap counts as a short one.
    seconds = min(now - last_frame, 250.0) / 1000.0
    last_frame = now
    screen = fit(canvas, pen)
    if @is_replay { replay.advance(seconds) } else { game.advance(seconds) }
    if @is_replay and replay.darkness == 1.0 {
      paint_replay(pen, screen, seconds)
    } else {
      paint_flight(pen, screen, seconds)
    }
  }
}

fn paint_flight(pen: Pen, screen: Screen, seconds: F64) {
  now = game.flight.frame()

  // On a wide screen the title is on the left, so the camera makes room for it.
  aside = Vector { x: if game.scene == :title and screen.width > 700.0 { -200.0 } else { 0.0 } }
  wanted = Shot {
    spot: now.player.spot + aside,
    height: now.player.height,
    distance: flying_distance,
  }

  // A hawk that flies on may be low, so it can't be left to wait for the camera.
  if game.is_waiting { @shot = wanted } else { @shot.follow(wanted, seconds) }
  camera = Camera(@shot, screen)

  // A hawk that flies on has a crag between it and the camera, and would seem about to hit it.
  clear_depth = if game.flight.is_migrating { some(flying_distance - 100.0) } else { none }
  @landscape.paint(pen, camera, now.time, clear_depth: clear_depth)
  paint_night(pen, camera, max(game.flight.darkness(), replay.darkness))
  paint_flock(pen, camera, game.flight.recording, now)
  if game.scene is :flying | :paused {
    paint_overhead(pen, screen, game.crossing, @land, game.flight.recording, now)
  }

  paint_own_hawk(pen, camera, now)
}

fn paint_replay(pen: Pen, screen: Screen, seconds: F64) {
  revealed = @air else return
  recording = game.flight.recording
  now = recording.frame_at(replay.time)

  // The camera is quicker here, to keep up with the faster clock.
  @shot.follow(replay.shot_of(now.player), seconds * 2.5)
  camera = Camera(@shot, screen)
  @landscape.paint(pen, camera, now.time)
  paint_night(pen, camera, 1.0)
  paint_air(pen, camera, revealed, now.time)
  paint_flock(pen, camera, recording, now, is_replay: true)
  paint_own_hawk(pen, camera, now)
  for pose in mistaken_hawks(recording, revealed, now) { paint_mistake(pen, camera, pose) }
}

// Gives the canvas the window's own pixels, up to two for each of the page's.
fn fit(canvas: HTMLCanvasElement, pen: Pen) -> Screen {
  (width, height) = Window.size()
  screen = Screen { width: F64(max(width, 1)), height: F64(max(height, 1)) }
  ratio = min(window.device_pixel_ratio, 2.0)
  (columns, rows) =
    ((screen.width * ratio).to_int_clamped(), (screen.height * ratio).to_int_clamped())
  if canvas.width != columns or canvas.height != rows {
    canvas.width = columns
    canvas.height = rows
  }

  pen.set_transform(ratio, 0, 0, ratio, 0, 0)
  pen.line_join = :round
  screen
}
