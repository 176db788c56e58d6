import ../ant
import ../brush { Brush, ink, mix }
import ../staging { Look }

const scales = "#7fa650"

pub fn draw(paints: Brush, look: Look, time: F64) {
  fall = look.amount(:topple)
  if fall > 0.5 { paints.bead("#3a2228", -150.0, 0.0, 30.0, 11.0) }
  paints.shape("#b9705a", "M-126 0 Q-140 -70 -90 -92 Q0 -112 96 -92 Q140 -66 128 0 Q0 10 -126 0Z")
  paints.fill("#9a5648", "M96 -90 Q138 -66 126 -1 L88 3 Q116 -50 96 -90Z")
  paints.shape(
    "#cf9070",
    "M-84 -98 Q-96 -146 -40 -154 Q50 -164 76 -134 Q90 -100 60 -96 Q-10 -90 -84 -98Z",
  )
  paints.line("#e8b894", 3.0, "M-70 -122 q8 -20 40 -22 M-112 -50 q2 -26 30 -32")
  paints.shape("#3a2228", "M-52 4 Q-54 -62 4 -62 Q62 -62 60 4Z")
  is_behind_stone = look.verb == :topple and look.season() != :late
  if is_behind_stone and fall < 0.8 { lizard_in_door(paints, look, time) }
  top_stone(paints, look, fall)
  if not is_behind_stone { lizard(paints, look, time) }
  if look.is_in(:topple, :ripe) {
    paints.at(
      56.0,
      -4.0,
      () => paints.shape(scales, "M0 -14 Q60 -20 120 -2 Q56 -2 0 8Z"),
      turn: (time * 7.0).sin() * 0.08,
    )
  }

  if look.verb == :leave { paints.faded(look.done, () => moth(paints, look)) }
}

fn top_stone(paints: Brush, look: Look, fall: F64) {
  x = if look.is_in(:topple, :late) { 120.0 } else { mix(-6.0, 4.0, fall) }
  paints.at(x, mix(-186.0, -30.0, fall * fall), () => {
    paints.shape("#9a8c98", "M-54 12 Q-58 -26 -12 -34 Q46 -38 56 0 Q60 32 4 33 Q-48 36 -54 12Z")
    paints.line("#c9bfc6", 3.0, "M-40 0 q4 -20 30 -23")
  }, turn: fall * 3.1)
}

fn lizard(paints: Brush, look: Look, time: F64) {
  // He comes out as soon as his moth is left, since that deed's verse says that he eats it.
  is_out = look.verb is not none
    and (look.season() == :late or (look.verb == :leave and look.is_unripe() and look.done == 1.0))
  if not is_out { return lizard_in_door(paints, look, time) }
  (x, y) = if look.verb == :topple { (-10.0, -156.0) } else { (20.0, 0.0) }
  lash = (time * 5.0).sin() * 18.0
  paints.at(x, y, () => {
    paints.shape(
      scales,
      "M50 -56 Q-20 -76 -80 -40 Q-130 -14 -180 {-50.0 + lash} Q-140 6 -70 -14 Q0 -4 56 -20Z",
    )
    paints.shape(
      "#6a9042",
      "M-56 -34 l-14 18 l8 16 h24 l-12 -14 l12 -14Z M24 -34 l-10 18 l8 16 h24 l-12 -14 l10 -14Z",
    )
    for spot in 0..6 {
      paints.oval("#e6dc86", F64(spot) * 19.0 - 64.0, -42.0 - F64(min(spot, 3)) * 4.0, 4.0, 3.0)
    }

    paints.at(40.0, -18.0, () => head(paints, look, time))
  })
}

fn lizard_in_door(paints: Brush, look: Look, time: F64) {
  paints.at(
    if look.season() == :ripe { -30.0 } else { 46.0 },
    0.0,
    () => head(paints, look, time),
    facing: if look.season() == :ripe { 1.0 } else { -1.0 },
  )
}

fn head(paints: Brush, look: Look, time: F64) {
  is_asleep = look.season() == :ripe
  if not is_asleep and (time * 2.0).sin() > 0.6 {
    paints.line("#d2452c", 2.5, "M88 -12 h22 l8 -5 m-8 5 l8 5")
  }

  paints.shape(scales, "M0 0 V-40 Q30 -58 58 -40 Q88 -30 92 -14 Q88 0 60 0Z")
  paints.line(ink, 1.5, "M90 -13 Q56 -8 30 -16 M78 -25 h2")
  if is_asleep {
    paints.line(ink, 2.0, "M32 -34 q10 9 20 0")
    paints.line(
      "#fff",
      2.5,
      "M96 {-58.0 + time.sin() * 4.0} h11 l-11 11 h11 m8 -32 h15 l-15 15 h15",
    )
  } else if look.occasion is :unmet(_) and look.verb == :promise {
    // The tick has swollen his eye shut.
    paints.bead("#c9705a", 42.0, -35.0, 14.0, 12.0)
    paints.line(ink, 2.5, "M30 -33 q12 6 24 0")
  } else {
    paints.bead("#ffcf3a", 42.0, -34.0, 10.0, 10.0)
    paints.oval(ink, 42.0 + time.sin() * 2.0, -34.0, 2.2, 8.0)
  }

  if not look.is_settled { paints.bead("#a8503c", 32.0, -47.0, 5.5, 4.5) }
}

fn moth(paints: Brush, look: Look) {
  if look.is_unripe() {
    paints.at(164.0, -6.0, () => {
      paints.shape("#e8dcc8", "M0 0 Q-34 -44 -4 -40 Q8 -24 2 0 Q22 -46 40 -22 Q30 -2 0 0Z")
      paints.bead("#9a8068", 4.0, 0.0, 20.0, 6.0)
    })
  } else if look.season() == :ripe and not look.is_gathered {
    for x in [92.0, 124.0, 150.0] { ant.crumb(paints, x, 8.0 - x * 0.04) }
  }
}
