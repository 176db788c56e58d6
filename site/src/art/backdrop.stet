// The sky, the sun, the far dunes and the sand.
import browser
import ../rules/calendar { Weather }
import ./brush { Brush, mix, sand, scatter }
import ./weather

// What the camera sees, in the units of the drawings. `heat` runs from 0 at the start to 1 at noon.
pub data Lens { camera: F64, half_width: F64, top: F64, bottom: F64, heat: F64, time: F64 }

pub const horizon = -52.0

// The origin is on the ground, in the middle of the picture.
pub fn paint(paints: Brush, lens: Lens, today: Weather) {
  sky(paints, lens)
  weather.overhead(paints, lens, today)
  sun(paints, lens)
  dunes(paints, lens, "hsl(14 52% {mix(76.0, 88.0, lens.heat)}%)", depth: 0.06, height: 62.0)
  dunes(paints, lens, "hsl(24 72% {mix(70.0, 82.0, lens.heat)}%)", depth: 0.16, height: 40.0)
  dunes(paints, lens, "hsl(32 80% {mix(68.0, 77.0, lens.heat)}%)", depth: 0.35, height: 20.0)
  paints.pen.fill_style = sand
  paints.pen.fill_rect(-lens.half_width, horizon, lens.half_width * 2.0, lens.bottom - horizon)
  ripples(paints, lens)
  weather.nearby(paints, lens, today)
}

// The color drains out of the sky as noon comes on.
fn sky(paints: Brush, lens: Lens) {
  wash = paints.pen.create_linear_gradient(0, lens.top, 0, horizon)
  wash.add_color_stop(0, "hsl({mix(190.0, 176.0, lens.heat)} 52% {mix(60.0, 86.0, lens.heat)}%)")
  wash.add_color_stop(0.6, "hsl({mix(165.0, 70.0, lens.heat)} 48% {mix(79.0, 92.0, lens.heat)}%)")
  wash.add_color_stop(1, "hsl(42 95% {mix(84.0, 94.0, lens.heat)}%)")
  paints.pen.fill_style = wash
  paints.pen.fill_rect(-lens.half_width, lens.top, lens.half_width * 2.0, horizon - lens.top)
}

// The sun climbs a dotted arc, to a ring that marks noon.
fn sun(paints: Brush, lens: Lens) {
  for dot in 0..24 {
    (x, y) = sun_at(lens, F64(dot) / 24.0)
    if F64(dot) / 24.0 > lens.heat { paints.oval("#ffffffb0", x, y, 1.6, 1.6) }
  }

  paints.line("#ffffffb0", 1.5, "M-12 {sun_at(lens, 1.0).1} a12 12 0 1 0 24 0 a12 12 0 1 0 -24 0")
  (x, y) = sun_at(lens, lens.heat)
  for ring in 1..=4 {
    radius =
      24.0 + F64(ring * ring) * mix(4.0, 11.0, lens.heat) + (lens.time + F64(ring)).sin() * 2.0
    paints.oval("#fffbe026", x, y, radius, radius)
  }

  paints.oval("#ffd45e", x, y, 26.0, 26.0)
  paints.oval("#fffdf0", x, y, 23.0, 23.0)
}

fn sun_at(lens: Lens, heat: F64) -> (F64, F64) {
  angle = (1.0 - heat) * 1.25
  (-angle.sin() * lens.half_width * 0.8, mix(-95.0, lens.top + 36.0, angle.cos()))
}

// `depth` is how fast a range slides by, where the ground under her feet is 1.
fn dunes(paints: Brush, lens: Lens, color: Str, depth: F64 = 1.0, height: F64 = 0.0) {
  paints.pen.begin_path()
  paints.pen.move_to(-lens.half_width, horizon + 1.0)
  for i in 0..=80 {
    x = lens.half_width * (F64(i) / 40.0 - 1.0)
    along = (x + lens.camera * depth) / (height * 2.0 + 50.0) + height
    crest = (along + along.sin() * 0.55).sin() * 0.35 + (along * 0.43).sin() * 0.3 + 0.7
    paints.pen.line_to(x, horizon - crest * height)
  }

  paints.pen.line_to(lens.half_width, horizon + 1.0)
  paints.pen.fill_style = color
  paints.pen.fill()
}

// Each strip of ground has one ripple and one grain of grit, always in the same spot.
fn ripples(paints: Brush, lens: Lens) {
  first = ((lens.camera - lens.half_width - 120.0) / 36.0).to_int_clamped(-999, 999)
  last = ((lens.camera + lens.half_width + 36.0) / 36.0).to_int_clamped(-999, 999)
  for strip in first..=last {
    x = F64(strip) * 36.0 - lens.camera
    near = scatter(strip)
    reach = 14.0 + near * 36.0
    paints.line(
      "#e7b672",
      1.0 + near * 1.5,
      "M{x} {mix(-44.0, 100.0, near)} q{reach / 2.0} -5 {reach} 0 t{reach} 0",
    )
    grit = scatter(strip + 500)
    y = mix(-44.0, 100.0, grit)
    paints.oval("#cf9a6e", x + 4.0 - lens.heat * 4.0, y + 1.0, 2.0 + grit * 3.0, 1.0 + grit)
    paints.oval("#fdebc0", x, y, 1.5 + grit * 2.0, 1.0 + grit * 1.4)
  }
}
