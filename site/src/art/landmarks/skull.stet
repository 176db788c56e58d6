import math { tau }
import ../ant
import ../brush { Brush, ink }
import ../staging { Look }

const bone = "#fbf3e0"
const hollow = "#4a3040"

pub fn draw(paints: Brush, look: Look, time: F64) {
  paints.shape(
    "#e6d5b4",
    "M-186 -2 Q-190 -20 -160 -22 L60 -30 Q110 -40 132 -90 L156 -84 Q170 -6 110 0Z",
  )
  paints.fill(hollow, "M-160 -22 L-150 -60 L120 -90 Q104 -38 60 -30Z")
  for tooth in 0..7 {
    paints.at(
      -84.0 + F64(tooth) * 21.0,
      -60.0,
      () => paints.shape("#f1dfb0", "M0 0 v20 q9 8 18 0 v-20Z"),
    )
  }

  paints.shape("#f1dfb0", "M-166 -58 q-2 24 8 32 q8 -14 8 -32Z")
  paints.shape(
    bone,
    "M-190 -62 Q-196 -92 -150 -108 Q-70 -130 -20 -176 Q30 -214 100 -196 Q178 -186 186 -124 Q190 -84 150 -78 Q110 -84 84 -60 Q-40 -48 -120 -60Z",
  )
  paints.fill(
    "#e6d5b4",
    "M184 -124 Q188 -86 150 -80 Q110 -86 83 -62 Q-40 -50 -120 -62 Q20 -66 70 -84 Q150 -92 184 -124Z",
  )
  paints.oval(hollow, -146.0, -88.0, 28.0, 9.0, turn: -0.35)
  paints.line("#b9a582", 1.5, "M112 -192 l-6 16 l10 10 l-5 16 l12 12 M-60 -140 l14 14 l-4 12")
  paints.bead(hollow, 40.0, -138.0, 42.0, 38.0)
  silk(paints, look, time)
  spider(paints, 40.0, -138.0 + time.sin() * 3.0)
  if look.verb == :leave { paints.faded(look.done, () => date(paints, look, time)) }
}

fn silk(paints: Brush, look: Look, time: F64) {
  if look.is_in(:promise, :late) and not look.is_settled {
    paints.line(
      "#fff",
      1.5,
      "M40 -104 Q30 -20 90 4 q30 -30 50 8 q-60 16 -70 -10 q60 -20 100 14 q-70 10 -120 -4 q30 -22 60 6",
    )
    return
  }

  web(paints, 40.0, -138.0, 39.0)
  if look.is_in(:borrow, :late) and not look.is_settled { web(paints, 130.0, -50.0, 66.0) }
  if look.verb == :promise and look.is_settled {
    return paints.line("#fff", 1.5, "M20 -106 L-10 -40")
  }

  paints.line("#fff", 1.5, "M20 -106 q{time.sin() * 14.0} 40 {(time * 1.3).sin() * 22.0 - 10.0} 76")
  if look.is_in(:promise, :ripe) {
    web(paints, 120.0, -74.0, 52.0)
    ant.crumb(paints, 104.0, -62.0)
    ant.crumb(paints, 140.0, -86.0)
  }
}

fn web(paints: Brush, x: F64, y: F64, radius: F64) {
  var path = ""
  for spoke in 0..8 {
    (from, to) = (F64(spoke) * tau / 8.0, F64(spoke + 1) * tau / 8.0)
    path.add("M{x} {y} l{from.cos() * radius} {from.sin() * radius}")
    for ring in [0.35 * radius, 0.6 * radius, 0.85 * radius] {
      path.add(
        "M{x + from.cos() * ring} {y + from.sin() * ring} L{x + to.cos() * ring} {y + to.sin() * ring}"
      )
    }
  }

  paints.line("#b9c4d8", 1.2, path)
}

fn spider(paints: Brush, x: F64, y: F64) {
  for side in [-1.0, 1.0] {
    paints.at(x, y, () => {
      paints.line(
        "#f0b45a",
        2.0,
        "M4 2 l14 -14 l4 -14 M4 4 l18 -6 l8 4 M4 6 l17 5 l5 11 M3 8 l9 10 l0 12",
      )
    }, facing: side)
  }

  paints.bead("#e88a3c", x, y - 8.0, 10.0, 12.0)
  paints.bead("#f0b45a", x, y + 7.0, 7.0, 6.5)
  for eye in [-3.0, 3.0] { paints.oval(ink, x + eye, y + 8.0, 1.6, 1.8) }
}

fn date(paints: Brush, look: Look, time: F64) {
  paints.bead("#8a3f2a", 96.0, -34.0, 22.0, 12.0, turn: -0.4)
  if look.is_unripe() { return }
  if not look.is_gathered {
    paints.shape(
      "#f0a92e",
      "M80 -26 q18 4 30 -8 q-2 28 14 34 q26 6 -20 10 q-50 -2 -22 -10 q6 -10 -2 -26Z",
    )
  }

  if look.season() == :late {
    for (x, y) in [(150.0, 4.0), (50.0, 6.0), (-30.0, 2.0), (70.0, -198.0), (-100.0, -120.0)] {
      paints.at(x, y, () => ant.body(paints, "#d2452c", time * 5.0 + x, time), size: 0.5)
    }
  }
}
