import ../brush { Brush, ink, mix, scatter }
import ../staging { Look }

const glass = "#3f8fd8"
const pale_glass = "#a5d6f8"

// The light that has come through the glass lies blue on the sand.
pub fn ground(paints: Brush, time: F64) {
  paints.oval("#4a9be040", 10.0, 18.0, 200.0, 30.0)
  paints.oval("#fffbe080", 120.0, 8.0, 28.0 + (time * 4.0).sin() * 2.0, 9.0)
  paints.oval("#fff", 120.0, 8.0, 13.0, 4.0)
}

pub fn draw(paints: Brush, look: Look, time: F64) {
  paints.at(0.0, -6.0, () => flask(paints), turn: -0.07)
  paints.faded(0.3, () => paints.fill("#fffbe0", "M30 -110 L84 -90 L124 6 H116Z"))
  for splinter in 0..7 {
    x = F64(splinter) * 30.0 - 110.0
    paints.shape(
      pale_glass,
      "M{x} 12 l{scatter(splinter) * 12.0} {-10.0 - scatter(splinter + 7) * 18.0} L{x + 13.0} 12Z",
    )
  }

  pane(paints, look, time)
  paints.at(182.0, -100.0, () => cricket(paints, look, time))
  if look.verb == :leave and not look.is_gathered {
    paints.faded(look.done, () => grub(paints, look, time))
  }
}

fn flask(paints: Brush) {
  paints.shape(
    glass,
    "M-110 -2 l20 -30 l-28 -22 l30 -20 l-20 -34 l26 -10 l-8 -28 H50 Q100 -144 122 -100 Q128 -84 186 -84 V-44 Q128 -46 122 -34 Q104 0 50 0Z",
  )
  paints.fill(
    "#2a68b0",
    "M-107 -3 l18 -28 H60 Q100 -32 124 -56 H185 V-45 Q128 -47 121 -35 Q104 -1 50 -1Z",
  )
  paints.shape("#2a68b0", "M180 -90 h18 q6 26 0 52 h-18 q5 -26 0 -52Z")
  paints.line("#d8f0ff", 7.0, "M-60 -126 H40 Q70 -126 86 -112")
  paints.line(pale_glass, 3.0, "M-70 -108 H-10 M136 -76 H168")
}

fn pane(paints: Brush, look: Look, time: F64) {
  fall = look.amount(:topple) * look.amount(:topple)
  is_ringing = look.verb == :topple and look.is_unripe()
  ringing = if is_ringing { (time * 20.0).sin() * 0.015 } else { 0.0 }
  paints.at(-140.0, 12.0, () => {
    paints.shape(
      if look.is_in(:topple, :late) { "#f6a070" } else { pale_glass },
      "M{mix(-24.0, -12.0, fall)} 0 L{mix(-20.0, -10.0, fall)} -140 L6 -215 L{mix(22.0, 8.0, fall)} -110 L{mix(18.0, 8.0, fall)} 0Z",
    )
    paints.line("#fff", 2.5, "M-6 -24 L-3 -140")
  }, turn: fall * 1.55 + ringing)

  if look.is_in(:topple, :late) {
    for x in [-100.0, -60.0, -20.0, 20.0] {
      paints.line("#fff0c8", 2.0, "M{x} -10 q{(time * 4.0 + x).sin() * 10.0} -12 0 -24 t0 -24")
    }
  }
}

fn cricket(paints: Brush, look: Look, time: F64) {
  is_singing = not look.is_in(:borrow, :ripe)
  bowing = if is_singing { (time * 9.0).sin() * 4.0 } else { 0.0 }
  paints.bead("#8a5a34", 4.0, -14.0, 19.0, 8.0, turn: 0.2)
  paints.line(
    ink,
    2.0,
    "M4 -12 L{24.0 + bowing} -36 L26 -2 M-6 -10 l-5 9 M-20 -28 q-4 -24 -26 -28 M-18 -28 q6 -24 -8 -38",
  )
  paints.bead("#a8764a", -18.0, -22.0, 8.0, 8.0)
  paints.oval(ink, -21.0, -23.0, 2.0, 2.4)
  if not look.is_owed(:borrow) { paints.shape(pale_glass, "M-20 -8 L-50 -18 L-28 -2Z") }
  if is_singing {
    rise = -64.0 + (time * 2.0).sin() * 5.0
    paints.oval(ink, 18.0, rise, 4.5, 3.2, turn: -0.4)
    paints.line(ink, 1.5, "M22 {rise} v-17 l7 5")
  }
}

fn grub(paints: Brush, look: Look, time: F64) {
  color = match look.season() {
    none | some(:early) => "#fdf4e0"
    some(:ripe) => "#cf8434"
    some(:late) => "#3a2a2a"
  }

  match look.occasion {
    :unmet(_) => smoke(paints)
    :returning(:late) => fire(paints, time)
    else => {}
  }

  for segment in 0..5 {
    wriggle = if look.is_unripe() { (time * 3.0 + F64(segment)).sin() * 3.0 } else { 0.0 }
    paints.bead(color, 98.0 + F64(segment) * 11.0, -2.0 + wriggle, 8.0, 9.5)
  }
}

fn smoke(paints: Brush) {
  for wisp in 0..4 {
    paints.faded(1.0 - F64(wisp) * 0.22, () => {
      path = "M120 {-10 - wisp * 48} q-12 -12 0 -24 t0 -24"
      paints.line("#5a5058", 7.0 - F64(wisp) * 1.5, path)
    })
  }
}

fn fire(paints: Brush, time: F64) {
  for x in [70.0, 150.0, 96.0, 124.0] {
    (lean, height) = ((time * 6.0 + x).sin() * 7.0, 58.0 + (time * 9.0 + x).sin() * 9.0)
    paints.fill(
      "#ec5f2a",
      "M{x - 15.0} 6 Q{x - 20.0} -20 {x + lean} {-height} Q{x + 22.0} -16 {x + 15.0} 6Z",
    )
    paints.fill(
      "#ffd45e",
      "M{x - 8.0} 6 Q{x - 9.0} -10 {x + lean / 2.0} {-height / 2.0} Q{x + 11.0} -8 {x + 8.0} 6Z",
    )
  }
}
