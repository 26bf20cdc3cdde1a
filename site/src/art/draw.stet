// Small helpers for drawing on a canvas.
import browser
import math { tau }

pub type Pen = CanvasRenderingContext2D
pub type Point = (F64, F64)

// Starts a new path through the points.
pub fn path(pen: Pen, points: [Point]) {
  pen.begin_path()
  for (x, y) in points { pen.line_to(x, y) }
}

pub fn line(pen: Pen, points: [Point], color: Str, width: F64) {
  path(pen, points)
  stroke(pen, color, width)
}

pub fn stroke(pen: Pen, color: Str, width: F64) {
  pen.stroke_style = color
  pen.line_width = width
  pen.stroke()
}

pub fn fill(pen: Pen, color: Str) {
  pen.fill_style = color
  pen.fill()
}

pub fn circle(pen: Pen, x: F64, y: F64, radius: F64) {
  pen.begin_path()
  pen.arc(x, y, radius, 0, tau)
}

pub fn disc(pen: Pen, x: F64, y: F64, radius: F64, color: Str) {
  circle(pen, x, y, radius)
  fill(pen, color)
}

// Writes text that's centered on a point.
pub fn write(pen: Pen, text: Str, x: F64, y: F64, size: Int, color: Str) {
  pen.font = "600 {size}px ui-monospace, Menlo, Consolas, monospace"
  pen.text_align = :center
  pen.text_baseline = :middle
  pen.fill_style = color
  pen.fill_text(text, x, y)
}

// Makes the next fill a gradient, with the colors evenly spaced between two points.
pub fn shade(pen: Pen, from: Point, to: Point, colors: [Str]) {
  gradient = pen.create_linear_gradient(from.0, from.1, to.0, to.1)
  for at, color in colors {
    gradient.add_color_stop(F64(at) / F64(colors.size - 1), color)
  }

  pen.fill_style = gradient
}

// A soft light. The color has to have six hex digits.
pub fn glow(pen: Pen, x: F64, y: F64, radius: F64, color: Str) {
  light = pen.create_radial_gradient(x, y, 0, x, y, radius)
  light.add_color_stop(0, color)
  light.add_color_stop(1, "{color}00")
  pen.fill_style = light
  circle(pen, x, y, radius)
  pen.fill()
}
