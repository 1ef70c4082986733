// Small steps that all the drawings share.
import browser
import math { tau }
import ../rules/point { Point }
import ./camera { picture_width, picture_height }
import ./color { Color }

pub type Pen = CanvasRenderingContext2D

// Wipes a canvas and fits it to the screen's pixels. The pen works in the picture's units.
pub fn fresh_pen(canvas: HTMLCanvasElement) -> Pen? {
  zoom = F64(canvas.client_width) * min(window.device_pixel_ratio, 2.0) / picture_width
  width = (picture_width * zoom).round().to_int_clamped(1, 4096)
  height = (F64(width) * picture_height / picture_width).round().to_int_clamped(1, 4096)
  if canvas.width != width { canvas.width = width }
  if canvas.height != height { canvas.height = height }

  pen = try canvas.get_context("2d")
  pen.reset_transform()
  pen.clear_rect(0, 0, canvas.width, canvas.height)
  pen.scale(F64(width) / picture_width, F64(width) / picture_width)
  pen.line_cap = :round
  pen.line_join = :round
  pen
}

pub fn trace_path(pen: Pen, spots: [Point]) {
  pen.begin_path()
  for spot in spots { pen.line_to(spot.x, spot.y) }
}

pub fn line(pen: Pen, spots: [Point], color: Str, width: F64) {
  trace_path(pen, spots)
  pen.stroke_style = color
  pen.line_width = width
  pen.stroke()
}

pub fn dashed_line(pen: Pen, spots: [Point], color: Str, width: F64, dash: F64, gap: F64) {
  pen.set_line_dash([dash, gap])
  line(pen, spots, color, width)
  pen.set_line_dash(List<F64>())
}

pub fn polygon(pen: Pen, spots: [Point], color: Str) {
  trace_path(pen, spots)
  pen.fill_style = color
  pen.fill()
}

// A polygon that's outlined in its own color, so that no seam shows between it and the next.
pub fn tile(pen: Pen, spots: [Point], color: Str) {
  polygon(pen, spots, color)
  pen.close_path()
  pen.stroke_style = color
  pen.line_width = 2.2
  pen.stroke()
}

pub fn oval(pen: Pen, center: Point, across: F64, down: F64, color: Str) {
  pen.begin_path()
  pen.ellipse(center.x, center.y, across, down, 0, 0, tau)
  pen.fill_style = color
  pen.fill()
}

pub fn disc(pen: Pen, center: Point, radius: F64, color: Str) {
  oval(pen, center, radius, radius, color)
}

// A disc that fades out from its middle.
pub fn glow(pen: Pen, center: Point, radius: F64, color: Color, opacity: F64) {
  fade = pen.create_radial_gradient(center.x, center.y, 0, center.x, center.y, radius)
  fade.add_color_stop(0, color.css(opacity: opacity))
  fade.add_color_stop(1, color.css(opacity: 0.0))
  pen.fill_style = fade
  pen.fill_rect(center.x - radius, center.y - radius, 2.0 * radius, 2.0 * radius)
}

// A number from 0 to 1 that looks random, but is always the same for the same arguments.
pub fn scatter(a: Int, b: Int = 0) -> F64 {
  ((F64(a) * 12.9898 + F64(b) * 78.233 + 1.0).sin() * 43758.5453).floor_mod(1.0)
}

pub fn at_angle(angle: F64, length: F64) -> Point {
  Point { x: angle.sin() * length, y: angle.cos() * length }
}
