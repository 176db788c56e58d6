// Paints one shot of the desert on a canvas.
import browser
import ../rules/sun { noon }
import ./ant
import ./backdrop { Lens }
import ./brush { Brush }
import ./scenery
import ./staging { Shot }

// The picture is scaled to show at least this much, whatever its shape.
const least_width = 660.0
const least_height = 380.0

// She runs a little in front of the landmarks.
const lane = 22.0

// `time` is in seconds, and only moves things that sway or flicker.
pub fn paint(canvas: HTMLCanvasElement, shot: Shot, time: F64) {
  pen = canvas.get_context("2d") else return
  (width, height) = (F64(canvas.width), F64(canvas.height))
  scale = min(width / least_width, height / least_height)
  ground = height - 84.0 * scale
  lens = Lens {
    camera: shot.camera,
    half_width: width / scale / 2.0,
    top: -ground / scale,
    bottom: 84.0,
    heat: shot.seconds / F64(noon),
    time,
  }

  paints = Brush { pen }
  pen.set_transform(scale, 0, 0, scale, width / 2.0, ground)
  backdrop.paint(paints, lens, shot.weather)
  stops(paints, shot, lens)
  paints.at(-shot.camera, 0.0, () => heroine(paints, shot, lens))
  pen.reset_transform()
  pen.fill_style = "rgb(255 252 240 / {shot.blaze * 0.6})"
  pen.fill_rect(0, 0, width, height)
}

fn stops(paints: Brush, shot: Shot, lens: Lens) {
  for stop in 0..=shot.looks.size + 1 {
    x = staging.center(stop) - shot.camera
    if x.abs() > lens.half_width + staging.stop_spacing / 2.0 { continue }
    paints.at(x, 0.0, () => scenery.paint(paints, shot, stop, 1.0 - lens.heat, lens.time))
  }
}

fn heroine(paints: Brush, shot: Shot, lens: Lens) {
  (behind, ahead) =
    (scenery.footing(shot, shot.ant.x - 25.0), scenery.footing(shot, shot.ant.x + 25.0))
  slope = ((ahead - behind) / 50.0).atan()
  paints.faded(
    shot.ant.opacity,
    () => paints.at(shot.ant.x, lane + (behind + ahead) / 2.0, () => {
      paints.cast_shadow(1.0 - lens.heat, shadow => ant.heroine(shadow, shot.ant, lens.time))
      ant.heroine(paints, shot.ant, lens.time)
    }, turn: slope),
  )
}
