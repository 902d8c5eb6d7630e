// The few shapes that everything else is made of.
import browser
import math { tau }
import ./color { Color }
import ./layout { Point }

pub type Pen = CanvasRenderingContext2D

pub fn oval(pen: Pen, color: Str, x: F64, y: F64, wide: F64, high: F64, tilt: F64 = 0.0) {
  pen.fill_style = color
  pen.begin_path()
  pen.ellipse(x, y, wide, high, tilt, 0, tau)
  pen.fill()
}

pub fn ring(pen: Pen, color: Str, x: F64, y: F64, wide: F64, high: F64, thickness: F64 = 1.0) {
  pen.stroke_style = color
  pen.line_width = thickness
  pen.begin_path()
  pen.ellipse(x, y, wide, high, 0, 0, tau)
  pen.stroke()
}

pub fn line(pen: Pen, color: Str, from: Point, to: Point, thickness: F64) {
  pen.stroke_style = color
  pen.line_width = thickness
  trace_path(pen, [from, to])
  pen.stroke()
}

pub fn box(pen: Pen, color: Str, x: F64, y: F64, wide: F64, high: F64) {
  pen.fill_style = color
  pen.fill_rect(x, y, wide, high)
}

pub fn trace_path(pen: Pen, points: [Point], drop: F64 = 0.0) {
  pen.begin_path()
  for point in points { pen.line_to(point.x, point.y + drop) }
}

pub fn polygon(pen: Pen, color: Str, points: [Point], drop: F64 = 0.0) {
  pen.fill_style = color
  trace_path(pen, points, drop: drop)
  pen.fill()
}

pub fn at(x: F64, y: F64) -> Point { Point { x, y } }

pub fn glow(pen: Pen, color: Color, center: Point, radius: F64, strength: F64) {
  light = pen.create_radial_gradient(center.x, center.y, 0, center.x, center.y, radius)
  light.add_color_stop(0, color.css(alpha: strength))
  light.add_color_stop(1, color.css(alpha: 0.0))
  pen.fill_style = light
  pen.fill_rect(center.x - radius, center.y - radius, 2.0 * radius, 2.0 * radius)
}

// Draws something whose own origin is put at `point`.
pub fn placed(pen: Pen, point: Point, scale: F64, draw: fn()) {
  pen.save()
  pen.translate(point.x, point.y)
  pen.scale(scale, scale)
  draw()
  pen.restore()
}
