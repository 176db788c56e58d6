// The moving picture at the top of the page.
import browser
import ../art/staging
import ../art/world
import ../game
import ../places/sahara

live shot = staging.shot(game.before, game.trip, game.progress)

pub view Picture() {
  <canvas
    role="img"
    aria-label="A silver ant at {sahara.the(game.trip.stop)}"
    on.mount={await animate(element)}
  ></canvas>
}

fn animate(canvas: HTMLCanvasElement) {
  loop {
    milliseconds = await Window.next_frame()
    world.paint(canvas, @shot, milliseconds / 1000.0)
  }
}
