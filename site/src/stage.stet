// The canvas that fills the window, and the loop that moves the game and paints it.
import browser
import ./paint/brush { Pen }
import ./paint/camera { Camera, Screen, Shot }
import ./paint/scenery { Scenery }
import ./game
import ./paint/flock { paint_flock }

live landscape = Scenery(game.crossing)

pub view Stage() {
  <canvas
    id="sky"
    role="img"
    aria-label="Hawks over a cape, with the strait beyond"
    on.mount={await run(element)}
  ></canvas>
}

fn run(canvas: HTMLCanvasElement) {
  pen = canvas.get_context("2d") else return
  var last_frame = await Window.next_frame()
  loop {
    now = await Window.next_frame()

    // A hidden tab gets no frames, so a long gap counts as a short one.
    seconds = min(now - last_frame, 250.0) / 1000.0
    last_frame = now
    game.advance(seconds)
    frame = game.flight.frame()
    camera = Camera(
      Shot { spot: frame.player.spot, height: frame.player.height, distance: 520.0 },
      fit(canvas, pen),
    )
    @landscape.paint(pen, camera, frame.time)
    paint_flock(pen, camera, game.flight.recording, frame)
  }
}

// Gives the canvas the window's own pixels, up to two for each of the page's.
fn fit(canvas: HTMLCanvasElement, pen: Pen) -> Screen {
  (width, height) = Window.size()
  screen = Screen { width: F64(max(width, 1)), height: F64(max(height, 1)) }
  ratio = min(window.device_pixel_ratio, 2.0)
  (columns, rows) =
    ((screen.width * ratio).to_int_clamped(), (screen.height * ratio).to_int_clamped())
  if canvas.width != columns or canvas.height != rows {
    canvas.width = columns
    canvas.height = rows
  }

  pen.set_transform(ratio, 0, 0, ratio, 0, 0)
  pen.line_join = :round
  screen
}
