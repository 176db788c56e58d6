import ../ant
import ../brush { Brush, ink }
import ../staging { Look }

pub fn ground(paints: Brush) {
  paints.fill(
    "#b9754a",
    "M330 -52 L210 -46 L150 -36 L60 -34 L-4 -22 L-22 -8 L-66 4 L-72 28 L-118 44 L-130 66 L-190 90 H10 L38 70 L34 52 L76 34 L70 10 L96 -6 L104 -20 L176 -28 L226 -42Z",
  )
  paints.fill(
    "#4a2a2e",
    "M176 -28 L104 -22 L60 -14 L6 4 L-6 22 L-46 40 L-52 62 L-96 90 H10 L38 70 L34 52 L76 34 L70 10 L96 -6 L104 -20Z",
  )
  paints.line(
    "#8c553c",
    1.5,
    "M60 -34 v19 M-4 -22 v30 M-22 -8 v37 M-66 4 v20 M-72 28 v44 M-118 44 v40 M110 -35 v11",
  )
  paints.line(
    "#fbdfa6",
    2.5,
    "M10 90 L38 70 L34 52 L76 34 L70 10 L96 -6 L104 -20 L176 -28 L226 -42",
  )
}

// She walks over a fallen thistle, flies with its seed, and otherwise has to climb down and up.
pub fn footing(x: F64, look: Look) -> F64 {
  dip = max(1.0 - (x / 90.0) * (x / 90.0), 0.0)
  if look.verb == :topple and look.season() != :late { return -12.0 * min(dip * 3.0, 1.0) }
  if look.verb == :borrow { -50.0 * dip * dip } else { 40.0 * dip * dip }
}

pub fn draw(paints: Brush, look: Look, time: F64) {
  fall = look.amount(:topple) * look.amount(:topple)
  has_seed = not look.is_owed(:borrow)
  if look.is_in(:topple, :late) {
    paints.shape("#a08a4c", "M-104 0 l2 -16 l5 5 l5 -8 l3 19Z")
    paints.at(-70.0, 100.0, () => stalk(paints, has_seed), turn: 0.75, size: 0.6)
    return
  }

  rocking = if look.verb == :topple and look.is_unripe() { (time * 5.0).sin() * 0.03 } else { 0.0 }
  bow = if look.is_in(:borrow, :ripe) { 0.35 } else { 0.0 }
  turn = fall * 1.56 + rocking + bow + (1.0 - fall) * time.sin() * 0.015
  paints.at(-96.0, fall * 16.0, () => stalk(paints, has_seed), turn: turn)
  if look.verb is none or look.is_owed(:promise) { sister(paints, look, time) }
}

fn stalk(paints: Brush, has_seed: Bool) {
  for leaf in 0..5 {
    paints.at(
      0.0,
      -26.0 - F64(leaf) * 28.0,
      () => {
        paints.shape(
          "#8d9a5b",
          "M0 0 l16 -20 l3 8 l15 -20 l2 10 l26 -18 l-10 22 l8 2 l-22 10 l5 7 l-22 -1 l1 8Z",
        )
        paints.line("#5f6b3c", 1.2, "M2 -1 Q30 -12 56 -34")
      },
      size: 1.05 - F64(leaf) * 0.12,
      facing: if leaf % 2 == 0 { 1.0 } else { -1.0 },
    )
  }

  paints.shape("#a08a4c", "M-7 0 Q-2 -90 -4 -170 H4 Q5 -90 8 0Z")
  paints.shape(
    "#9a5aa8",
    "M-14 -196 L-30 -228 L-16 -218 L-15 -238 L-5 -222 L0 -242 L6 -222 L16 -238 L17 -218 L31 -228 L14 -196Z",
  )
  paints.bead("#8d9a5b", 0.0, -184.0, 20.0, 18.0)
  paints.line(
    ink,
    1.3,
    "M-14 -184 l5 -7 l5 7 l5 -7 l5 7 l5 -7 l4 7 M-10 -173 l5 -7 l5 7 l5 -7 l5 7 M-21 -186 l-9 -5 M21 -186 l9 -5 M-18 -175 l-10 1 M18 -175 l10 1",
  )
  if has_seed {
    paints.at(12.0, -222.0, () => ant.thistledown(paints), turn: 0.5, size: 0.75)
  }
}

fn sister(paints: Brush, look: Look, time: F64) {
  if look.season() == :late {
    paints.at(140.0, -20.0, () => ant.body(paints, "#f3d6cf", 0.0, 0.0), turn: 3.0, size: 0.6)
    return
  }

  paints.at(140.0, 4.0, () => ant.body(paints, ant.silver, 0.0, time), size: 0.6)
  if look.season() == :ripe {
    ant.crumb(paints, 176.0, -2.0)
    ant.crumb(paints, 190.0, 0.0)
  }
}
