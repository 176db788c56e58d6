import ../ant { silver }
import ../brush { Brush, scatter }

pub fn draw(paints: Brush, time: F64) {
  paints.shape(
    "#dfa666",
    "M-210 0 Q-140 -20 -104 -84 Q-70 -132 -30 -132 Q16 -130 44 -78 Q76 -18 140 0 Q-30 16 -210 0Z",
  )
  paints.fill("#c98d56", "M-8 -127 Q22 -116 43 -77 Q75 -18 134 -1 Q80 5 44 6 Q40 -70 -8 -127Z")
  for grain in 0..34 {
    up = scatter(grain)
    x = -32.0 + (scatter(grain + 40) - 0.5) * (270.0 - up * 230.0) * (1.0 - up * 0.3)
    paints.oval("#f6d9a0", x, -6.0 - up * 108.0, 3.5, 2.4, turn: x)
  }

  paints.shape("#3a2228", "M-76 6 Q-78 -66 -30 -68 Q18 -66 18 6 Q-30 10 -76 6Z")
  for i, x in [-52.0, -8.0, -30.0] {
    paints.at(x, -16.0 - F64(i / 2) * 24.0, () => sister(paints, time + F64(i) * 2.0))
  }
}

// A face that looks out of the gate.
fn sister(paints: Brush, time: F64) {
  wave = (time * 2.0).sin() * 2.5
  paints.line(silver, 1.2, "M-3 -7 l-3 -8 l-6 {wave} M3 -7 l3 -8 l6 {-wave}")
  paints.oval(silver, 0.0, 0.0, 9.0, 8.0)
  paints.oval("#3a2228", -4.0, -1.0, 2.0, 2.6)
  paints.oval("#3a2228", 4.0, -1.0, 2.0, 2.6)
}
