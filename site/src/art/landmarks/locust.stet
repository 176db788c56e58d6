import ../../rules/desert { Piece }
import ../ant
import ../brush { Brush }

// It's drawn without the piece that she has taken.
pub fn draw(paints: Brush, taken: Piece?) {
  paints.at(20.0, 0.0, () => {
    paints.shape("#c9b868", "M-20 -40 Q60 -44 122 -12 Q60 4 -20 0Z")
    paints.line(
      "#8f8440",
      1.0,
      "M20 -38 q6 18 0 38 M38 -36 q6 17 0 35 M56 -33 q5 15 0 30 M74 -29 q4 12 0 24 M92 -23 q3 8 0 15",
    )
    if taken != :wing {
      paints.at(22.0, -40.0, () => ant.wing(paints), turn: -0.1, size: 1.35, facing: -1.0)
    }

    paints.shape("#9aa548", "M-48 -2 Q-56 -34 -42 -50 L-4 -48 Q4 -22 -6 0Z")
    paints.line("#5f6b3c", 2.5, "M-36 -12 l-12 8 l-14 6 M-20 -10 l-6 10 l-14 4")
    if taken != :haunch {
      paints.at(22.0, -4.0, () => ant.haunch(paints), size: 0.9, facing: -1.0)
    }

    if taken != :head {
      paints.at(-62.0, -2.0, () => ant.head(paints), size: 0.85, facing: -1.0)
    }
  }, size: 1.9)
}
