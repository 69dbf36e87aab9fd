// Small helpers for drawing with the rules' points and matrices.
import browser
import math { tau }
import ../rules/plane { Matrix, Point }

pub type Pen = CanvasRenderingContext2D

pub fn add_line(path: Path2D, points: [Point]) {
  for i, it in points {
    if i == 0 { path.move_to(it.x, it.y) } else { path.line_to(it.x, it.y) }
  }
}

pub fn add_circle(path: Path2D, center: Point, radius: F64) {
  path.move_to(center.x + radius, center.y)
  path.arc(center.x, center.y, radius, 0, tau)
}

pub fn line(points: [Point]) -> Path2D {
  path = Path2D()
  add_line(path, points)
  path
}

pub fn shape(points: [Point]) -> Path2D {
  path = line(points)
  path.close_path()
  path
}

pub fn circle(center: Point, radius: F64) -> Path2D {
  path = Path2D()
  add_circle(path, center, radius)
  path
}

pub fn fill(pen: Pen, path: Path2D, color: Str) {
  pen.fill_style = color
  pen.fill(path)
}

pub fn stroke(pen: Pen, path: Path2D, color: Str, width: F64) {
  pen.stroke_style = color
  pen.line_width = width
  pen.stroke(path)
}

// Draws with the origin moved to `origin`, and the axes changed by `matrix`.
pub fn through(pen: Pen, matrix: Matrix, origin: Point, draw: fn()) {
  pen.save()
  pen.transform(matrix.x.x, matrix.x.y, matrix.y.x, matrix.y.y, origin.x, origin.y)
  draw()
  pen.restore()
}

// Wipes a canvas, and sizes it so that a unit is one CSS pixel and lines are sharp.
pub fn begin(pen: Pen, size: Point) {
  ratio = window.device_pixel_ratio
  width = (size.x * ratio).round().to_int_clamped(1, 8192)
  height = (size.y * ratio).round().to_int_clamped(1, 8192)
  if pen.canvas.width != width { pen.canvas.width = width }
  if pen.canvas.height != height { pen.canvas.height = height }
  pen.set_transform(F64(width) / size.x, 0, 0, F64(height) / size.y, 0, 0)
  pen.clear_rect(0, 0, size.x, size.y)
  pen.line_cap = :round
  pen.line_join = :round
}
