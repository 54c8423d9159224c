// Small strokes that the rest of the picture is made of.
import browser
import math { tau }
import ../rules/point { Point }
import ./layout { Area }

pub type Pen = CanvasRenderingContext2D

pub const ink = "#2d2438"
pub const cream = "#fff6e3"

pub fn trace_box(pen: Pen, area: Area, radius: F64) {
  pen.begin_path()
  pen.round_rect(area.x, area.y, area.width, area.height, [radius])
}

pub fn trace_circle(pen: Pen, center: Point, radius: F64) {
  pen.begin_path()
  pen.arc(center.x, center.y, radius, 0, tau)
}

pub fn trace_line(pen: Pen, points: [Point]) {
  pen.begin_path()
  for point in points { pen.line_to(point.x, point.y) }
}

pub fn fill(pen: Pen, color: Str) {
  pen.fill_style = color
  pen.fill()
}

pub fn stroke(pen: Pen, color: Str, width: F64) {
  pen.stroke_style = color
  pen.line_width = width
  pen.stroke()
}

// Fills what was traced, and gives it a cartoon's outline.
pub fn inked(pen: Pen, color: Str, width: F64 = 5.0) {
  fill(pen, color)
  stroke(pen, ink, width)
}

pub fn write(pen: Pen, text: Str, center: Point, size: Int, color: Str) {
  pen.font = "bold {size}px ui-rounded, 'Trebuchet MS', system-ui, sans-serif"
  pen.text_align = :center
  pen.text_baseline = :middle
  pen.fill_style = color
  pen.fill_text(text, center.x, center.y)
}

// A number from 0 to 1 that looks random, but is always the same for a seed. With it, rain and
// steam need no state.
pub fn scatter(seed: Int) -> F64 { ((F64(seed) * 12.9898).sin() * 43758.5453).floor_mod(1.0) }
