// A small painting kit. Shapes are SVG paths, with y = 0 on the ground and negative y above it.
import browser
import math { tau }

pub const ink = "#33222b"
pub const sand = "#f2c987"
const shade = "#cf9a6e"

pub fn mix(from: F64, to: F64, amount: F64) -> F64 { from + (to - from) * amount }

pub fn ease(amount: F64) -> F64 {
  t = amount.clamp(0.0, 1.0)
  t * t * (3.0 - 2.0 * t)
}

// A number from 0 to 1 that looks random, and is always the same for the same seed.
pub fn scatter(seed: Int) -> F64 {
  wave = (F64(seed) * 12.9898).sin() * 43758.5453
  wave - wave.floor()
}

// A shadow brush paints the same shapes, all in the color of shade.
pub data Brush { pen: CanvasRenderingContext2D, is_shadow: Bool = false }

pub fn Brush.fill(self, color: Str, path: Str) {
  @pen.fill_style = if @is_shadow { shade } else { color }
  @pen.fill(Path2D(path), :nonzero)
}

pub fn Brush.line(self, color: Str, width: F64, path: Str) {
  @pen.stroke_style = if @is_shadow { shade } else { color }
  @pen.line_width = width
  @pen.line_cap = :round
  @pen.line_join = :round
  @pen.stroke(Path2D(path))
}

// A filled shape with an inked edge.
pub fn Brush.shape(self, color: Str, path: Str) {
  @fill(color, path)
  @line(ink, 1.8, path)
}

pub fn Brush.oval(self, color: Str, x: F64, y: F64, across: F64, down: F64, turn: F64 = 0.0) {
  @pen.fill_style = if @is_shadow { shade } else { color }
  @pen.begin_path()
  @pen.ellipse(x, y, across, down, turn, 0, tau)
  @pen.fill()
}

// An oval with an inked edge.
pub fn Brush.bead(self, color: Str, x: F64, y: F64, across: F64, down: F64, turn: F64 = 0.0) {
  @oval(ink, x, y, across + 1.5, down + 1.5, turn: turn)
  @oval(color, x, y, across, down, turn: turn)
}

// Draws around another origin, which can be turned, scaled or mirrored.
pub fn Brush.at(
  self,
  x: F64,
  y: F64,
  draw: fn(),
  turn: F64 = 0.0,
  size: F64 = 1.0,
  facing: F64 = 1.0,
) {
  @pen.save()
  @pen.translate(x, y)
  @pen.rotate(turn)
  @pen.scale(size * facing, size)
  draw()
  @pen.restore()
}

pub fn Brush.faded(self, opacity: F64, draw: fn()) {
  @pen.save()
  @pen.global_alpha = @pen.global_alpha * opacity.clamp(0.0, 1.0)
  draw()
  @pen.restore()
}

// Lays a drawing's shadow on the ground, away from the sun. `length` is 1 at the start and 0 at
// noon.
pub fn Brush.cast_shadow(self, length: F64, draw: fn(Brush)) {
  @pen.save()
  @pen.global_composite_operation = :darken
  @pen.transform(1, 0, -1.25 * length, -0.04 - 0.3 * length, 0, 0)

  // What lies in front of the ground line would otherwise throw its shadow toward the sun.
  @pen.clip(Path2D("M-999 0 V-999 H999 V0Z"), :nonzero)
  draw(Brush { pen: @pen, is_shadow: true })
  @pen.restore()
}
