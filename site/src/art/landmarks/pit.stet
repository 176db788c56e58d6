import ../ant
import ../brush { Brush, ink, mix }
import ../staging { Look }

pub fn ground(paints: Brush, look: Look) {
  width = if look.season() == :late and look.verb != :promise { 190.0 } else { 145.0 }
  paints.oval("#fbdfa6", 0.0, -4.0, width + 14.0, 42.0)
  for ring, color in ["#e0aa6a", "#cd915a", "#b3744a", "#8c553c", "#5a3230"] {
    size = 1.0 - F64(ring) * 0.18
    paints.oval(color, 0.0, -4.0 + F64(ring) * 3.5, width * size, 36.0 * size)
  }
}

// She keeps to the near rim.
pub fn footing(x: F64) -> F64 { 26.0 * max(1.0 - (x / 220.0) * (x / 220.0), 0.0) }

pub fn draw(paints: Brush, look: Look, time: F64) {
  is_corked = look.verb == :topple and look.season() != :late
  if not (is_corked and look.done > 0.8) { antlion(paints, look, time) }
  if look.is_in(:topple, :late) {
    pebble(paints, 130.0, -62.0, 2.0)
  } else {
    roll = look.amount(:topple)
    heave = if look.is_in(:topple, :ripe) { (time * 6.0).sin().abs() * 7.0 } else { 0.0 }
    pebble(paints, mix(-120.0, 0.0, roll), mix(-52.0, -12.0, roll * roll) - heave, roll * 3.0)
  }

  if look.is_in(:topple, :ripe) and not look.is_gathered {
    for x in [70.0, 104.0, 136.0] { ant.crumb(paints, x, -x * 0.2) }
  }

  if look.verb == :leave and not look.is_gathered {
    paints.faded(look.done, () => barley(paints, look))
  }
}

fn antlion(paints: Brush, look: Look, time: F64) {
  is_polite = look.verb == :promise and look.season() != :late
  gape = if is_polite { -0.12 } else { 0.2 + (time * 2.2).sin() * 0.2 }
  paints.at(
    0.0,
    14.0,
    () => {
      for side in [-1.0, 1.0] {
        paints.at(side * 14.0, -36.0, () => {
          paints.shape(
            "#8a3f2a",
            "M-6 0 Q14 -16 12 -30 l-9 -2 l9 -6 l-1 -8 l-9 -2 l7 -6 Q4 -68 -10 -78 Q34 -60 26 -22 Q22 -4 8 6Z",
          )
        }, turn: side * gape, facing: side)
      }

      paints.shape("#a8764a", "M-32 0 Q-36 -44 0 -46 Q36 -44 32 0 Q0 8 -32 0Z")
      paints.line("#6e4630", 1.5, "M-22 -8 q22 7 44 0 M-5 -42 l2 10 M5 -42 l-2 10")
      for x in [-15.0, 15.0] {
        paints.bead("#ffe9a8", x, -24.0, 6.0, 6.0)
        paints.oval(ink, x + time.sin() * 2.0, -24.0, 2.6, 3.2)
      }
    },
    size: if look.verb is not none and look.season() == :late { 1.45 } else { 1.1 },
  )
}

fn pebble(paints: Brush, x: F64, y: F64, turn: F64) {
  paints.at(x, y, () => {
    paints.shape("#9a8c98", "M-36 4 Q-36 -26 -6 -29 Q32 -30 37 0 Q36 27 2 29 Q-32 30 -36 4Z")
    paints.line("#c9bfc6", 3.0, "M-24 -6 q4 -14 20 -15 M8 18 l14 -6")
  }, turn: turn)
}

fn barley(paints: Brush, look: Look) {
  match look.season() {
    none | some(:early) => paints.at(140.0, -22.0, () => {
      paints.shape("#d9a441", "M-28 0 Q0 -24 28 0 Q0 20 -28 0Z")
      paints.line("#96661c", 1.5, "M-20 0 H20")
    }, turn: -0.3)
    some(:ripe) => paints.at(140.0, -20.0, () => popped(paints))
    some(:late) => paints.at(66.0, 10.0, () => popped(paints), size: 0.7)
  }
}

fn popped(paints: Brush) {
  for (x, y) in [(-20.0, -8.0), (20.0, -10.0), (-8.0, -32.0), (14.0, -30.0), (0.0, -8.0)] {
    paints.bead("#fffaf0", x, y, 17.0, 15.0)
  }

  paints.fill("#d9a441", "M-8 -8 l8 -8 l8 8 l-8 6Z")
}
