// The canvases: the moving picture at the top of the page, and the saga's still ones.
import browser
import ../art/staging { Shot }
import ../art/world
import ../motion
import ../rules/journey { Journey }
import ./wording

pub view Picture(shot: Shot, trip: Journey) {
  live latest = shot

  fn animate(canvas: HTMLCanvasElement) {
    loop {
      milliseconds = await Window.next_frame()
      fit(canvas)
      world.paint(canvas, @latest, if motion.is_calm { 0.0 } else { milliseconds / 1000.0 })
    }
  }

  <canvas
    class="picture"
    role="img"
    aria-label="A silver ant {wording.whereabouts(trip)}"
    on.mount={await animate(element)}
  ></canvas>
}

// The verse beside a plate says what it shows.
pub view Plate(shot: Shot) {
  <canvas
    class="plate"
    width="700"
    height="420"
    aria-hidden="true"
    on.mount={world.paint(element, shot, 1.0)}
  ></canvas>
}

// Gives the canvas a pixel for each of the screen's, up to two for a CSS pixel.
fn fit(canvas: HTMLCanvasElement) {
  density = min(window.device_pixel_ratio, 2.0)
  width = (F64(canvas.client_width) * density).to_int_clamped(1, 8192)
  height = (F64(canvas.client_height) * density).to_int_clamped(1, 8192)
  if canvas.width != width { canvas.width = width }
  if canvas.height != height { canvas.height = height }
}
