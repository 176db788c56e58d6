import ../ant
import ../brush { Brush, ink }
import ../staging { Look }

pub fn ground(paints: Brush) {
  paints.fill(
    "#b9754a",
    "M-8 -52 L-26 -34 L-22 -20 L-52 0 L-58 30 L-84 52 L-92 90 H84 L72 58 L76 34 L50 10 L44 -16 L20 -32 L10 -52Z",
  )
  paints.fill(
    "#7c4536",
    "M-1 -52 L-10 -28 L-6 -12 L-26 14 L-28 44 L-48 90 H52 L40 56 L44 36 L24 14 L22 -12 L8 -30 L4 -52Z",
  )
  paints.fill("#4a2a2e", "M2 -36 L-2 4 L-8 46 L-18 90 H22 L16 44 L8 4Z")
}

// She walks over a fallen thistle, flies with its seed, and otherwise has to climb down and up.
pub fn footing(x: F64, look: Look) -> F64 {
  dip = max(1.0 - (x / 90.0) * (x / 90.0), 0.0)
  if look.verb == :topple and look.season != :late { return -12.0 * min(dip * 3.0, 1.0) }
  if look.verb == :borrow { -50.0 * dip * dip } else { 40.0 * dip * dip }
}

pub fn draw(paints: Brush, look: Look, time: F64) {
  fall = look.amount(:topple) * look.amount(:topple)
  has_seed = not look.is_owed(:borrow)
  if look.is_in(:topple, :late) {
    paints.shape("#a08a4c", "M-104 0 l2 -16 l5 5 l5 -8 l3 19Z")
    paints.at(8.0, 120.0, () => stalk(paints, has_seed), turn: 0.2, size: 0.6)
    return
  }

  rocking = if look.is_in(:topple, :early) { (time * 5.0).sin() * 0.03 } else { 0.0 }
  bow = if look.is_in(:borrow, :ripe) { 0.35 } else { 0.0 }
  turn = fall * 1.56 + rocking + bow + (1.0 - fall) * time.sin() * 0.015
  paints.at(-96.0, fall * 16.0, () => stalk(paints, has_seed), turn: turn)
  if look.is_owed(:promise) { sister(paints, look, time) }
}

fn stalk(paints: Brush, has_seed: Bool) {
  for leaf in 0..5 {
    paints.at(
      0.0,
      -26.0 - F64(leaf) * 28.0,
      () => {
        paints.shape(
          "#8d9a5b",
          "M0 0 l16 -20 l3 8 l15 -20 l2 10 l26 -18 l-10 22 l8 2 l-22 10 l5 7 l-22 -1 l1 8Z",
        )
        paints.line("#5f6b3c", 1.2, "M2 -1 Q30 -12 56 -34")
      },
      size: 1.05 - F64(leaf) * 0.12,
      facing: if leaf % 2 == 0 { 1.0 } else { -1.0 },
    )
  }

  paints.shape("#a08a4c", "M-7 0 Q-2 -90 -4 -170 H4 Q5 -90 8 0Z")
  paints.shape(
    "#9a5aa8",
    "M-14 -196 L-30 -228 L-16 -218 L-15 -238 L-5 -222 L0 -242 L6 -222 L16 -238 L17 -218 L31 -228 L14 -196Z",
  )
  paints.bead("#8d9a5b", 0.0, -184.0, 20.0, 18.0)
  paints.line(
    ink,
    1.3,
    "M-14 -184 l5 -7 l5 7 l5 -7 l5 7 l5 -7 l4 7 M-10 -173 l5 -7 l5 7 l5 -7 l5 7 M-21 -186 l-9 -5 M21 -186 l9 -5 M-18 -175 l-10 1 M18 -175 l10 1",
  )
  if has_seed {
    paints.at(12.0, -222.0, () => ant.thistledown(paints), turn: 0.5, size: 0.75)
  }
}

fn sister(paints: Brush, look: Look, time: F64) {
  if look.season == :late {
    paints.at(130.0, -26.0, () => ant.body(paints, "#f3d6cf", 0.0, 0.0), turn: 3.0, size: 0.6)
    return
  }

  paints.faded(
    look.done,
    () => paints.at(130.0, 0.0, () => ant.body(paints, ant.silver, 0.0, time), size: 0.6),
  )
  if look.season == :ripe {
    ant.crumb(paints, 168.0, -6.0)
    ant.crumb(paints, 183.0, -4.0)
  }
}
