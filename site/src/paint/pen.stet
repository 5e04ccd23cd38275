// Shapes that the rest of the painting is made of.
import browser
import math { pi, tau }
import ../rules/vector { Vector }

pub type Pen = CanvasRenderingContext2D

// Matches the canvas to its size on the screen, wipes it, and returns a pen that counts in CSS
// pixels.
pub fn fresh_pen(canvas: HTMLCanvasElement) -> Pen? {
  density = min(window.device_pixel_ratio, 2.0)
  size = size_of(canvas) * density
  (width, height) = (size.x.round().to_int_clamped(1), size.y.round().to_int_clamped(1))
  if canvas.width != width { canvas.width = width }
  if canvas.height != height { canvas.height = height }

  pen = try canvas.get_context("2d")
  pen.reset_transform()
  pen.clear_rect(0, 0, width, height)
  pen.scale(density, density)
  pen.line_cap = :round
  pen.line_join = :round
  pen
}

pub fn size_of(canvas: HTMLCanvasElement) -> Vector {
  Vector { x: F64(canvas.client_width), y: F64(canvas.client_height) }
}

// Paints with the origin at `place`, and then puts the pen back as it was.
pub fn at(pen: Pen, place: Vector, paint: fn()) {
  pen.save()
  pen.translate(place.x, place.y)
  paint()
  pen.restore()
}

pub fn box(pen: Pen, color: Str, x: F64, y: F64, width: F64, height: F64) {
  pen.fill_style = color
  pen.fill_rect(x, y, width, height)
}

pub fn oval(pen: Pen, color: Str, x: F64, y: F64, x_radius: F64, y_radius: F64) {
  pen.fill_style = color
  pen.begin_path()
  pen.ellipse(x, y, x_radius, y_radius, 0, 0, tau)
  pen.fill()
}

pub fn disc(pen: Pen, color: Str, x: F64, y: F64, radius: F64) {
  oval(pen, color, x, y, radius, radius)
}

// A round arch that stands on (x, y), with straight sides of the given height.
pub fn arch(pen: Pen, color: Str, x: F64, y: F64, radius: F64, height: F64) {
  pen.fill_style = color
  pen.begin_path()
  pen.move_to(x - radius, y)
  pen.arc(x, y - height, radius, pi, 0)
  pen.line_to(x + radius, y)
  pen.fill()
}

pub fn ring(pen: Pen, color: Str, width: F64, center: Vector, radius: F64) {
  pen.begin_path()
  pen.arc(center.x, center.y, radius, 0, tau)
  stroke(pen, color, width)
}

pub fn line(pen: Pen, color: Str, width: F64, points: [Vector]) {
  pen.begin_path()
  for point in points { pen.line_to(point.x, point.y) }
  stroke(pen, color, width)
}

pub fn stroke(pen: Pen, color: Str, width: F64) {
  pen.stroke_style = color
  pen.line_width = width
  pen.stroke()
}
