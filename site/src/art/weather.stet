// What each weather adds to the backdrop. A fair morning adds nothing.
import ../rules/calendar { Weather }
import ./backdrop { Lens, horizon }
import ./brush { Brush, ink, mix, scatter }

// This is behind the sun, which has to be seen in any weather.
pub fn overhead(paints: Brush, lens: Lens, weather: Weather) {
  tint = match weather {
    :fair => return
    :baked_ground => "#f59a62c0"
    :drought => "#ecd9a0e0"
    :ill_will => "#ac8cc4d0"
    :crows => "#b4c0d4d0"
  }

  // It thins toward noon, so that the color still drains out of the sky.
  paints.faded(mix(1.0, 0.65, lens.heat), () => {
    paints.fill(
      tint,
      "M{-lens.half_width} {lens.top} H{lens.half_width} V{horizon} H{-lens.half_width}Z",
    )
  })

  if weather == :ill_will {
    in_view(lens, 0.1, 170.0, (x, seed) => cloud(paints, x, mix(-125.0, -195.0, scatter(seed))))
  }
}

// This is over the dunes and the sand, and behind the landmarks.
pub fn nearby(paints: Brush, lens: Lens, weather: Weather) {
  match weather {
    :fair => {}
    :baked_ground => in_view(lens, 1.0, 90.0, (x, seed) => cracks(paints, x, seed))
    :drought => {
      in_view(lens, 0.35, 470.0, (x, seed) => dust_devil(paints, x + 250.0, lens.time + F64(seed)))
      in_view(lens, 1.0, 85.0, (x, seed) => dead_grass(paints, x, mix(-40.0, 80.0, scatter(seed))))
    }
    :ill_will =>
      in_view(lens, 1.0, 150.0, (x, seed) => thorns(paints, x, mix(-44.0, -24.0, scatter(seed))))
    :crows => in_view(lens, 0.2, 105.0, (x, seed) => {
      y = mix(-110.0, -190.0, scatter(seed)) + (lens.time + F64(seed)).sin() * 5.0
      paints.at(
        x,
        y,
        () => crow(paints, lens.time + F64(seed)),
        size: mix(0.5, 1.1, scatter(seed + 9)),
      )
    })
  }
}

// Draws a row of things that slides by at `depth`. Each has a seed that stays with it.
fn in_view(lens: Lens, depth: F64, spacing: F64, draw: fn(F64, Int)) {
  middle = lens.camera * depth
  first = ((middle - lens.half_width) / spacing).to_int_clamped(-999, 999) - 2
  last = ((middle + lens.half_width) / spacing).to_int_clamped(-999, 999) + 1
  for seed in first..=last { draw(F64(seed) * spacing - middle, seed) }
}

// One column of a net of cracks, which joins the next. The rows are deeper toward the front.
fn cracks(paints: Brush, x: F64, column: Int) {
  for row in 0..5 {
    (left, top) = corner(column, row)
    (right, beside) = corner(column + 1, row)
    (under, below) = corner(column, row + 1)
    paints.line(
      "#b06a42",
      1.0 + F64(row) * 0.4,
      "M{x + under} {below} L{x + left} {top} L{x + 45.0} {(top + beside) / 2.0 + F64(row)} L{x + 90.0 + right} {beside}",
    )
  }
}

fn corner(column: Int, row: Int) -> (F64, F64) {
  seed = column * 6 + row
  (
    scatter(seed) * 60.0 - 30.0,
    horizon + 3.0 + F64(row) * (11.0 + F64(row) * 3.5 + scatter(seed + 300) * 5.0),
  )
}

fn dust_devil(paints: Brush, x: F64, time: F64) {
  for turn in 0..14 {
    up = F64(turn)
    sway = (time * 1.5 + up * 0.5).sin() * up
    paints.oval("#b58d5a58", x + sway, horizon + 4.0 - up * 9.0, 5.0 + up * up * 0.18, 7.0)
  }
}

fn dead_grass(paints: Brush, x: F64, y: F64) {
  paints.line(
    "#96744a",
    1.5,
    "M{x} {y} q-3 -16 -15 -8 M{x} {y} q0 -28 -9 -19 M{x} {y} q4 -26 14 -13 M{x} {y} q8 -12 18 -1",
  )
}

fn cloud(paints: Brush, x: F64, y: F64) {
  paints.at(x, y, () => {
    paints.fill(
      "#6e5288a0",
      "M-96 6 Q-60 -4 -44 -12 Q-26 -32 2 -18 Q30 -28 46 -8 Q80 -6 104 -20 Q92 10 30 10Z",
    )
    paints.line("#6e5288a0", 2.5, "M-70 17 H10 M26 17 h40 q14 0 16 -7")
  })
}

fn thorns(paints: Brush, x: F64, y: F64) {
  paints.at(
    x,
    y,
    () => paints.line(
      "#5a3a5e",
      2.0,
      "M0 0 l-6 -14 l-14 -8 m14 8 l3 -16 l-6 -7 m6 7 l8 -6 M0 0 l12 -12 l14 -2 m-14 2 l3 -13",
    ),
  )
}

fn crow(paints: Brush, time: F64) {
  tip = -12.0 + (time * 4.0).sin() * 12.0
  paints.fill(
    ink,
    "M0 -2 Q-14 -18 -38 {tip} Q-18 -4 -5 5 L-8 15 H8 L5 5 Q18 -4 38 {tip} Q14 -18 0 -2Z",
  )
  paints.oval(ink, 0.0, -3.0, 4.0, 6.0)
}
