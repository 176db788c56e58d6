// The silver ant, and all that she can carry. She's drawn facing right.
import math { pi }
import ./brush { Brush, ink, scatter }
import ./staging { Ant }

pub const silver = "#dfe6f0"

pub fn heroine(paints: Brush, ant: Ant, time: F64) {
  paints.at(0.0, 0.0, () => laden(paints, ant, time), facing: ant.facing)
}

fn laden(paints: Brush, ant: Ant, time: F64) {
  if ant.gifts.has(:parasol) {
    paints.at(24.0, -38.0, () => thistledown(paints), turn: 0.45)
  }

  if ant.load > 0 { paints.at(-12.0, -40.0, () => cargo(paints, ant)) }
  body(paints, silver, ant.x * ant.facing / 11.0, time)
  if ant.gifts.has(:sling) {
    paints.line("#fff", 2.0, "M-8 -38 q-3 9 1 16 M0 -39 q-3 9 1 16 M7 -38 q-2 7 0 13")
  }

  if ant.gifts.has(:dew) { dewdrop(paints, -47.0, -46.0) }
  if ant.gifts.has(:blade) { paints.shape("#6fb6f2", "M36 -28 L62 -40 L44 -22Z") }
}

// Any ant at all. Her legs move in two tripods, as `stride` goes round.
pub fn body(paints: Brush, coat: Str, stride: F64, time: F64) {
  legs(paints, "#7a6468", stride + pi)
  paints.bead(coat, -30.0, -33.0, 17.0, 11.5, turn: 0.35)
  paints.bead(coat, -12.0, -29.0, 3.0, 4.0)
  paints.bead(coat, 2.0, -30.0, 12.0, 6.5, turn: -0.2)
  paints.line("#33222b38", 1.5, "M-37 -44 q-7 8 -4 15 M-28 -43 q-7 9 -4 19")
  paints.line("#fff", 2.5, "M-40 -40 q9 -5 19 2 M-3 -33 q6 -3 11 -2")
  legs(paints, ink, stride)

  wave = (time * 3.0).sin() * 3.0
  paints.line(
    ink,
    1.5,
    "M27 -42 l5 -14 l{15.0 + wave} {2.0 + wave} M24 -42 l1 -16 l{16.0 - wave} -7",
  )
  paints.line(ink, 2.0, "M33 -32 q9 0 8 7 M31 -29 q3 7 8 6")
  paints.bead(coat, 24.0, -35.0, 11.0, 8.5, turn: 0.35)
  paints.oval(ink, 27.0, -37.0, 3.2, 3.6)
  paints.oval("#fff", 28.0, -38.3, 1.1, 1.1)
}

fn legs(paints: Brush, color: Str, stride: F64) {
  for leg in 0..3 {
    side = F64(leg - 1)
    swing = stride + F64(leg) * pi
    foot = side * 36.0 + swing.sin() * 9.0
    lift = max(swing.cos(), 0.0) * 5.0
    paints.line(
      color,
      2.0,
      "M{2.0 + side * 6.0} -26 L{foot * 0.6 + 3.0} {-15.0 - side.abs() * 9.0 - lift} L{foot} {-lift} h4",
    )
  }
}

// The piece of locust shrinks as she spends it, and anything more that she gathers is piled on top.
fn cargo(paints: Brush, ant: Ant) {
  burden = ant.burden else return
  size = (F64(min(ant.load, burden.crumbs)) / F64(burden.crumbs)).sqrt()
  for extra in reverse 0..max(ant.load - burden.crumbs, 0) {
    x = F64(extra % 3 - 1) * 13.0 + scatter(extra) * 7.0
    y = -12.0 - F64(burden.crumbs) * 4.6 - F64(extra / 3) * 11.0 - scatter(extra + 9) * 4.0
    crumb(paints, x, y)
  }

  paints.at(
    0.0,
    0.0,
    () => match burden.piece {
      :wing => wing(paints)
      :haunch => haunch(paints)
      :head => head(paints)
    },
    size: size,
  )
}

pub fn crumb(paints: Brush, x: F64, y: F64) {
  paints.bead("#f0a92e", x, y, 7.0, 6.0, turn: x)
  paints.oval("#ffe7a0", x - 2.0, y - 2.0, 2.5, 1.6)
}

pub fn wing(paints: Brush) {
  paints.shape("#f7e9c8", "M34 0 Q-10 -34 -62 -20 Q-58 2 34 0Z")
  paints.line(
    "#b58d5a",
    1.0,
    "M30 -1 Q-10 -20 -56 -18 M30 -1 Q-12 -9 -52 -11 M-12 -19 l-5 14 M-34 -20 l-3 13",
  )
}

pub fn haunch(paints: Brush) {
  paints.line(ink, 6.0, "M-52 -34 L-78 6 l-9 3")
  paints.line("#d9674a", 3.0, "M-52 -34 L-78 6 l-9 3")
  paints.shape("#b3b552", "M34 -6 Q36 -34 2 -34 L-52 -39 Q-58 -34 -51 -30 L4 -2 Q26 4 34 -6Z")
  paints.line("#77803a", 1.5, "M14 -28 l8 10 l-8 10 M0 -28 l8 9 l-8 9 M-14 -29 l7 7 l-6 6")
}

pub fn head(paints: Brush) {
  paints.line(ink, 2.0, "M12 -54 q10 -30 40 -32 M4 -56 q2 -30 26 -42")
  paints.shape("#b3b552", "M-28 -4 Q-36 -50 -4 -58 Q26 -60 30 -24 Q34 0 16 2 Q-10 6 -28 -4Z")
  paints.line("#77803a", 1.5, "M-20 -44 q-6 18 0 38 M8 -12 q10 4 20 -2 M10 -5 q8 3 15 -1")
  paints.bead("#8f9444", 8.0, -37.0, 10.0, 13.0, turn: -0.2)
  paints.line(ink, 1.8, "M-1 -35 q10 8 19 -3")
}

pub fn thistledown(paints: Brush) {
  paints.line("#8a6a48", 1.5, "M0 0 V-48")
  paints.oval("#ffffff90", 0.0, -58.0, 30.0, 13.0)
  for ray in -6..=6 {
    angle = F64(ray) * 0.24
    paints.line("#fff", 1.4, "M0 -48 l{angle.sin() * 34.0} {-angle.cos() * 25.0}")
  }
}

pub fn dewdrop(paints: Brush, x: F64, y: F64) {
  paints.bead("#86d8f0", x, y, 8.0, 8.0)
  paints.oval("#fff", x - 3.0, y - 3.0, 2.5, 2.0)
}
