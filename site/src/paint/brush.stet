// Colors, and the few strokes that everything on the canvas is made of.
import browser
import math { tau }
import ../rules/point { Point }

pub type Pen = CanvasRenderingContext2D

// A position in the picture. The rules only know whole meters, which is too coarse to draw with.
pub data Spot { x: F64, y: F64 }

pub fn Spot.new(x: F64, y: F64) -> Spot { Spot { x, y } }
pub fn Spot.of(point: Point) -> Spot { Spot(F64(point.x), F64(point.y)) }
pub fn Spot.plus(self, x: F64, y: F64) -> Spot { Spot(@x + x, @y + y) }

pub fn Spot.toward(self, other: Spot, share: F64) -> Spot {
  Spot(mix(@x, other.x, share), mix(@y, other.y, share))
}

// A point on the quadratic curve that runs from here to `end`, and is pulled toward `bend`.
pub fn Spot.along_curve(self, bend: Spot, end: Spot, share: F64) -> Spot {
  @toward(bend, share).toward(bend.toward(end, share), share)
}

pub fn Spot.out(self, angle: F64, distance: F64) -> Spot {
  @plus(angle.cos() * distance, angle.sin() * distance)
}

pub fn mix(from: F64, to: F64, share: F64) -> F64 { from + (to - from) * share }

// A number from 0 to 1 that looks random, and is the same in every frame.
pub fn noise(seed: Int, salt: Int) -> F64 {
  ((F64(seed) * 12.9898 + F64(salt) * 78.233).floor_mod(tau).sin() * 43758.5453).floor_mod(1.0)
}

pub data Tint { red: F64, green: F64, blue: F64 }

pub fn Tint.new(red: F64, green: F64, blue: F64) -> Tint { Tint { red, green, blue } }

pub const black = Tint(1, 4, 10)
pub const white = Tint(235, 246, 255)

pub fn Tint.css(self, opacity: F64 = 1.0) -> Text { "rgb({@red} {@green} {@blue} / {opacity})" }

pub fn Tint.toward(self, other: Tint, share: F64) -> Tint {
  Tint(mix(@red, other.red, share), mix(@green, other.green, share), mix(@blue, other.blue, share))
}

pub fn disc(pen: Pen, at: Spot, radius: F64, color: Str) { oval(pen, at, radius, radius, color) }

pub fn oval(pen: Pen, at: Spot, across: F64, down: F64, color: Str) {
  pen.fill_style = color
  pen.begin_path()
  pen.ellipse(at.x, at.y, across, down, 0, 0, tau)
  pen.fill()
}

// A patch of color that fades to nothing at its edge. A `squash` below 1 lays it on the floor.
pub fn haze(pen: Pen, at: Spot, radius: F64, tint: Tint, opacity: F64, squash: F64 = 1.0) {
  fade = pen.create_radial_gradient(0, 0, 0, 0, 0, radius)
  fade.add_color_stop(0, tint.css(opacity))
  fade.add_color_stop(0.45, tint.css(opacity * 0.35))
  fade.add_color_stop(1, tint.css(0))
  pen.save()
  pen.transform(1, 0, 0, squash, at.x, at.y)
  pen.fill_style = fade
  pen.fill_rect(-radius, -radius, 2.0 * radius, 2.0 * radius)
  pen.restore()
}

// A haze that adds its light to what's under it.
pub fn glow(pen: Pen, at: Spot, radius: F64, tint: Tint, opacity: F64, squash: F64 = 1.0) {
  pen.global_composite_operation = :lighter
  haze(pen, at, radius, tint, opacity, squash)
  pen.global_composite_operation = :source_over
}

// Fills a shape that's written as an SVG path.
pub fn shape(pen: Pen, path: Str, color: Str) {
  pen.fill_style = color
  pen.fill(Path2D(path))
}

pub fn line(pen: Pen, path: Str, width: F64, color: Str) {
  pen.stroke_style = color
  pen.line_width = width
  pen.stroke(Path2D(path))
}

// Centered words, with a dark edge that sets them off from the floor.
pub fn write(pen: Pen, text: Str, y: F64, color: Str) {
  pen.text_align = :center
  pen.line_width = 3
  pen.stroke_style = black.css(0.55)
  pen.stroke_text(text, 0, y)
  pen.fill_style = color
  pen.fill_text(text, 0, y)
}

// The SVG path that goes round these corners.
pub fn outline(corners: [Spot]) -> Text {
  "M" + corners.map(corner => "{corner.x} {corner.y}").join(" ") + "Z"
}

// Runs `draw` with the origin moved to `at`, and everything `size` times as large.
pub fn placed(pen: Pen, at: Spot, size: F64, draw: fn()) {
  pen.save()
  pen.transform(size, 0, 0, size, at.x, at.y)
  draw()
  pen.restore()
}
