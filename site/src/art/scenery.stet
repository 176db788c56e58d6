// Chooses the drawing for each stop.
import ./brush { Brush }
import ./landmarks/bottle
import ./landmarks/cairn
import ./landmarks/dune
import ./landmarks/locust
import ./landmarks/nest
import ./landmarks/pit
import ./landmarks/skull
import ./landmarks/thistle
import ./staging { Look, Shot }

// Paints a stop around the origin: what's cut into the ground, then the shadows, then what casts
// them.
pub fn paint(paints: Brush, shot: Shot, stop: Int, shadow_length: F64, time: F64) {
  match shot.landmarks.get(stop - 1) {
    some(:thistle) => thistle.ground(paints)
    some(:pit) => pit.ground(paints, shot.looks[stop - 1])
    some(:bottle) => bottle.ground(paints, time)
    else => {}
  }

  paints.cast_shadow(shadow_length, shadow => draw(shadow, shot, stop, time))
  draw(paints, shot, stop, time)
}

fn draw(paints: Brush, shot: Shot, stop: Int, time: F64) {
  if stop == 0 { return nest.draw(paints, time) }
  look = shot.looks.get(stop - 1) else return locust.draw(paints, shot.ant.burden?.piece)
  match shot.landmarks[stop - 1] {
    :thistle => thistle.draw(paints, look, time)
    :pit => pit.draw(paints, look, time)
    :dune => dune.draw(paints, look, time)
    :skull => skull.draw(paints, look, time)
    :cairn => cairn.draw(paints, look, time)
    :bottle => bottle.draw(paints, look, time)
  }
}

// How far below the level of the road she stands, at a point of the world.
pub fn footing(shot: Shot, x: F64) -> F64 {
  stop = (x / staging.stop_spacing).round().to_int_clamped(0, shot.landmarks.size + 1)
  look = shot.looks.get(stop - 1) else return 0.0
  along = x - staging.center(stop)
  match shot.landmarks[stop - 1] {
    :thistle => thistle.footing(along, look)
    :pit => pit.footing(along)
    :dune => dune.footing(along, look)
    else => 0.0
  }
}
