// The chart's colors, and a few ways of putting them on a canvas.
import browser
import math { tau }
import ../rules/geometry { Point }

pub type Pen = CanvasRenderingContext2D

pub const sepia = "#3b3024"
pub const paper = "#f1e6c6"
pub const sea = "#a9c9c6"
pub const white = "#fffaf0"
pub const red: Literal = "#c4281c"
pub const blue: Literal = "#1d4f8a"

pub fn path_through(pixels: [Point]) -> Path2D {
  path = Path2D()
  for pixel in pixels { path.line_to(pixel.x, pixel.y) }
  path
}

pub fn dots(centers: [Point], radius: F64) -> Path2D {
  path = Path2D()
  for center in centers {
    path.move_to(center.x + radius, center.y)
    path.arc(center.x, center.y, radius, 0, tau)
  }

  path
}

pub fn stroke(pen: Pen, path: Path2D, color: Str, width: F64) {
  pen.stroke_style = color
  pen.line_width = width
  pen.stroke(path)
}

pub fn fill(pen: Pen, path: Path2D, color: Str) {
  pen.fill_style = color
  pen.fill(path)
}

const edge_width = 3.5

fn set_type(pen: Pen, style: Str) {
  pen.font =
    "{style} 'Iowan Old Style', 'Palatino Linotype', Palatino, Georgia, 'Liberation Serif', serif"
  pen.text_align = :center
  pen.text_baseline = :middle
}

// Writes centered text, with a pale edge that keeps it legible over anything.
pub fn write(pen: Pen, text: Str, at: Point, style: Str, color: Str) {
  set_type(pen, style)
  pen.stroke_style = "rgb(250 244 226 / 0.7)"
  pen.line_width = edge_width
  pen.stroke_text(text, at.x, at.y)
  pen.fill_style = color
  pen.fill_text(text, at.x, at.y)
}

// How far a pixel is from the box round what `write` would draw, which is 0 inside it.
pub fn distance_to_text(pen: Pen, text: Str, at: Point, style: Str, pixel: Point) -> F64 {
  set_type(pen, style)
  (box, offset) = (pen.measure_text(text), pixel.minus(at))
  across = max(-box.actual_bounding_box_left - offset.x, offset.x - box.actual_bounding_box_right)
  down = max(-box.actual_bounding_box_ascent - offset.y, offset.y - box.actual_bounding_box_descent)
  max(0.0, max(across, down) - edge_width / 2.0)
}

// Sizes a canvas to so many CSS pixels, and gives a pen that draws in those.
pub fn fresh_pen(canvas: HTMLCanvasElement, width: F64, height: F64, density: F64) -> Pen? {
  across = (width * density).round().to_int_clamped(1, 16_000)
  down = (height * density).round().to_int_clamped(1, 16_000)
  if canvas.width != across or canvas.height != down {
    canvas.width = across
    canvas.height = down
  }

  pen = try canvas.get_context("2d")
  pen.set_transform(density, 0, 0, density, 0, 0)
  pen.line_join = :round
  pen.line_cap = :round
  pen
}
