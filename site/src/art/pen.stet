// A few strokes from which all the pictures are made. Paths are written as they are in SVG.
import browser
import math { tau }
import ../rules/vector { Vector }

pub const ink = "#43291b"
pub const cream = "#fffaf0"

pub data Pen { context: CanvasRenderingContext2D }

pub fn Pen.fill(self, path: Str, color: Str) {
  @context.fill_style = color
  @context.fill(Path2D(path))
}

pub fn Pen.line(self, path: Str, color: Str = ink, width: F64 = 2.0) {
  @context.stroke_style = color
  @context.line_width = width
  @context.stroke(Path2D(path))
}

// The dashes creep along the path as `offset` grows.
pub fn Pen.dashes(self, path: Str, color: Str, width: F64, offset: F64 = 0.0) {
  @context.set_line_dash([width, width * 2.5])
  @context.line_dash_offset = -offset
  @line(path, color: color, width: width)
  @context.set_line_dash(List<F64>())
}

// Fills a path, and outlines it in ink.
pub fn Pen.shape(self, path: Str, color: Str) {
  @fill(path, color)
  @line(path)
}

// A thick line with an outline, such as a handle or a tail.
pub fn Pen.tube(self, path: Str, color: Str, width: F64) {
  @line(path, width: width + 3.5)
  @line(path, color: color, width: width)
}

pub fn oval(x: F64, y: F64, across: F64, down: F64) -> Text {
  half = "a{across} {down} 0 1 0"
  "M{x - across} {y}{half} {2.0 * across} 0{half} {-2.0 * across} 0z"
}

pub fn disc(x: F64, y: F64, radius: F64) -> Text { oval(x, y, radius, radius) }

pub fn box(x: F64, y: F64, width: F64, height: F64) -> Text {
  "M{x} {y}h{width}v{height}h{-width}z"
}

// A soft pool of light. `rgb` is three numbers, such as "255 160 60".
pub fn Pen.glow(self, center: Vector, radius: F64, rgb: Str, strength: F64) {
  light = @context.create_radial_gradient(center.x, center.y, 0, center.x, center.y, radius)
  light.add_color_stop(0, "rgb({rgb} / {strength})")
  light.add_color_stop(1, "rgb({rgb} / 0)")
  @context.fill_style = light
  @context.begin_path()
  @context.arc(center.x, center.y, radius, 0, tau)
  @context.fill()
}

// Runs `draw` with the origin moved to x and y.
pub fn Pen.at(
  self,
  x: F64,
  y: F64,
  draw: fn(),
  size: F64 = 1.0,
  turn: F64 = 0.0,
  is_mirrored: Bool = false,
) {
  @context.save()
  @context.translate(x, y)
  @context.scale(if is_mirrored { -size } else { size }, size)
  @context.rotate(turn)
  draw()
  @context.restore()
}

pub fn Pen.faded(self, opacity: F64, draw: fn()) {
  @context.save()
  @context.global_alpha = opacity
  draw()
  @context.restore()
}

pub fn Pen.inside(self, path: Str, draw: fn()) {
  @context.save()
  @context.clip(Path2D(path))
  draw()
  @context.restore()
}

// A number from 0 to 1 that looks random, but is the same in every frame.
pub fn scatter(seed: Int) -> F64 { ((F64(seed) * 12.9898).sin() * 43758.5453).floor_mod(1.0) }
