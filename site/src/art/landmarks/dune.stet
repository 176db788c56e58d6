import math { pi }
import ../ant
import ../brush { Brush, ink, mix, scatter }
import ../staging { Look }

const half_width = 215.0

// The dune's outline, which is also the path that she takes over it.
pub fn footing(x: F64, look: Look) -> F64 {
  if x.abs() >= half_width { return 0.0 }
  hill = ((x / half_width * pi).cos() + 1.0) / 2.0
  if look.is_in(:topple, :late) { return -150.0 * hill }
  -hill * mix(125.0, 125.0 - 100.0 * hill, look.amount(:topple))
}

pub fn draw(paints: Brush, look: Look, time: F64) {
  paints.fill("#e9a95e", "M{-half_width} 22 {outline(look, -43, 43)} Q0 44 {-half_width} 22Z")
  paints.fill(
    "#cf8450",
    "M0 {22.0 + footing(0.0, look)} {outline(look, 0, 43)} Q130 32 50 33 Q70 0 0 {22.0 + footing(0.0, look)}Z",
  )
  paints.line("#8c553c", 1.8, "M{-half_width} 22 {outline(look, -43, 43)}")
  if look.verb == :topple and look.is_unripe() { avalanche(paints, look, time) }
  if look.is_in(:topple, :ripe) and not look.is_gathered {
    ant.crumb(paints, -10.0, 10.0)
    ant.crumb(paints, 10.0, 14.0)
  }

  if look.is_in(:promise, :ripe) {
    for x in [-140.0, -105.0, -65.0, 65.0, 105.0, 140.0] {
      paints.at(x, 24.0 + footing(x, look), () => beetle(paints, 0.6, time + x), size: 0.45)
    }
  }

  perch = mix(0.0, 100.0, look.amount(:topple))
  paints.at(perch, 22.0 + footing(perch, look), () => resident(paints, look, time))
}

fn outline(look: Look, from: Int, to: Int) -> Text {
  var path = ""
  for step in from..=to {
    path.add("L{step * 5} {22.0 + footing(F64(step * 5), look)}")
  }

  path
}

fn avalanche(paints: Brush, look: Look, time: F64) {
  for grain in 0..40 {
    slide = scatter(grain) + time * 0.4
    x = (slide - slide.floor()) * if grain % 2 == 0 { half_width } else { -half_width }
    paints.oval("#fff0c8", x, 18.0 + footing(x, look) + scatter(grain + 70) * 16.0, 3.0, 2.0)
  }
}

fn resident(paints: Brush, look: Look, time: F64) {
  is_underground = look.is_in(:promise, :late) or look.is_in(:borrow, :early)
  if is_underground {
    paints.oval("#4a2a2e", 0.0, 22.0, 20.0, 11.0)
    paints.line(ink, 2.0, "M-4 18 q-4 -14 -14 -16 M4 18 q4 -14 14 -16")
  } else if look.is_in(:borrow, :late) and not look.is_settled {
    paints.at(0.0, -58.0, () => beetle(paints, 0.0, time * 3.0), turn: pi)
  } else {
    paints.at(0.0, 0.0, () => beetle(paints, 0.6, time), facing: -1.0)
    if not look.is_owed(:borrow) { ant.dewdrop(paints, -48.0, -6.0) }
  }
}

// A fog beetle, tipped forward by `tilt`.
fn beetle(paints: Brush, tilt: F64, time: F64) {
  kick = (time * 1.5).sin() * 2.0
  paints.line(
    ink,
    2.5,
    "M-14 -36 L{-40.0 + kick} -30 L-36 6 M0 -30 L{-12.0 - kick} -16 L-8 0 M14 -22 L{16.0 + kick} -10 L22 2",
  )
  paints.at(0.0, -38.0, () => {
    paints.bead("#3d3a58", 38.0, 4.0, 10.0, 9.0)
    paints.shape("#35324e", "M-42 6 Q-36 -26 2 -24 Q30 -22 32 8 Q-4 20 -42 6Z")
    paints.line("#8d8fc0", 2.0, "M-30 -4 Q-16 -20 8 -17 M-28 4 Q-6 -8 20 -6")
    paints.line(ink, 1.5, "M44 -2 q6 -14 {16.0 + kick} -16")
    paints.oval("#fff", 41.0, 2.0, 2.4, 2.4)
  }, turn: tilt)
}
