// Small shapes that the rest of the picture is made from.
import browser
import math { tau }
import ./frame { Rect }

pub type Pen = CanvasRenderingContext2D

const typeface =
  `"Iowan Old Style", "Palatino Linotype", Palatino, Georgia, "Liberation Serif", serif`

pub fn box(pen: Pen, x: F64, y: F64, width: F64, height: F64, color: Str) {
  pen.fill_style = color
  pen.fill_rect(x, y, width, height)
}

pub fn disc(pen: Pen, x: F64, y: F64, radius: F64, color: Str) {
  pen.fill_style = color
  pen.begin_path()
  pen.arc(x, y, radius, 0, tau)
  pen.fill()
}

pub fn polygon(pen: Pen, points: [(F64, F64)], color: Str) {
  pen.fill_style = color
  pen.begin_path()
  for point in points { pen.line_to(point.0, point.1) }
  pen.fill()
}

pub fn line(pen: Pen, points: [(F64, F64)], thickness: F64, color: Str) {
  pen.begin_path()
  for point in points { pen.line_to(point.0, point.1) }
  stroke(pen, thickness, color)
}

pub fn stroke(pen: Pen, thickness: F64, color: Str) {
  pen.stroke_style = color
  pen.line_width = thickness
  pen.stroke()
}

// Traces a round-headed opening, such as a door or a window.
pub fn trace_opening(pen: Pen, x: F64, top: F64, bottom: F64, radius: F64) {
  pen.begin_path()
  pen.move_to(x - radius, bottom)
  pen.arc(x, top + radius, radius, tau / 2.0, 0)
  pen.line_to(x + radius, bottom)
}

pub fn opening(pen: Pen, x: F64, top: F64, bottom: F64, radius: F64, color: Str) {
  trace_opening(pen, x, top, bottom, radius)
  pen.fill_style = color
  pen.fill()
}

// `rgb` is a color's three numbers, such as "255 190 90".
pub fn glow(pen: Pen, x: F64, y: F64, radius: F64, rgb: Str, strength: F64) {
  light = pen.create_radial_gradient(x, y, 0, x, y, radius)
  light.add_color_stop(0, "rgb({rgb} / {strength})")
  light.add_color_stop(0.4, "rgb({rgb} / {strength * 0.35})")
  light.add_color_stop(1, "rgb({rgb} / 0)")
  pen.fill_style = light
  pen.fill_rect(x - radius, y - radius, radius * 2.0, radius * 2.0)
}

pub fn fade(pen: Pen, top: F64, bottom: F64, from: Str, to: Str) -> CanvasGradient {
  gradient = pen.create_linear_gradient(0, top, 0, bottom)
  gradient.add_color_stop(0, from)
  gradient.add_color_stop(1, to)
  gradient
}

pub fn label(pen: Pen, text: Str, x: F64, y: F64, size: Int, color: Str) {
  pen.font = "600 {size}px {typeface}"
  pen.text_align = :center
  pen.text_baseline = :middle
  pen.fill_style = color
  pen.fill_text(text, x, y)
}

// Draws with the origin at a point, and puts the pen back as it was afterward.
pub fn at(pen: Pen, x: F64, y: F64, draw: fn()) {
  pen.save()
  pen.translate(x, y)
  draw()
  pen.restore()
}

// A number from 0 to 1 that looks random, and is always the same for the same seed.
pub fn scatter(seed: F64) -> F64 { ((seed * 12.9898).sin() * 43758.5453).floor_mod(1.0) }

pub data Stone { hue: F64, lightness: F64, length: F64, course: F64 }

// Fills an area with courses of stone, no two quite the same color.
pub fn masonry(pen: Pen, area: Rect, stone: Stone) {
  mortar = "hsl({stone.hue} 14% {stone.lightness * 0.62}%)"
  box(pen, area.x, area.y, area.width, area.height, mortar)
  for row in 0..(area.height / stone.course).ceil().to_int_clamped() {
    y = area.y + F64(row) * stone.course
    height = min(stone.course, area.y + area.height - y)
    var x = area.x - F64(row % 2) * stone.length / 2.0
    while x < area.x + area.width {
      (from, to) = (max(x, area.x), min(x + stone.length, area.x + area.width))
      shade = scatter(x * 0.37 + y * 1.71)
      color = "hsl({stone.hue + shade * 10.0} 14% {stone.lightness * (0.88 + shade * 0.24)}%)"
      box(pen, from + 0.75, y + 0.75, to - from - 1.5, height - 1.5, color)
      x += stone.length
    }
  }
}
