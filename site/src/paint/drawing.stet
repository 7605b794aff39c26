// Short ways to draw shapes that are given in meters.
import browser
import math { tau }
import ../rules/vector { Vector }

pub type Pen = CanvasRenderingContext2D

pub fn add_circle(pen: Pen, center: Vector, radius: F64) {
  pen.move_to(center.x + radius, center.y)
  pen.arc(center.x, center.y, radius, 0, tau)
}

pub fn disc(pen: Pen, center: Vector, radius: F64, color: Str) {
  pen.begin_path()
  add_circle(pen, center, radius)
  pen.fill_style = color
  pen.fill()
}

pub fn begin_outline(pen: Pen, points: [Vector]) {
  pen.begin_path()
  for point in points { pen.line_to(point.x, point.y) }
}

pub fn polygon(pen: Pen, points: [Vector], color: Str) {
  begin_outline(pen, points)
  pen.fill_style = color
  pen.fill()
}

pub fn line(pen: Pen, points: [Vector], width: F64, color: Str) {
  begin_outline(pen, points)
  pen.line_width = width
  pen.stroke_style = color
  pen.stroke()
}

// Browsers lay out very small fonts badly, so this uses a large one and scales it down.
pub fn label(pen: Pen, text: Str, center: Vector, height: F64, color: Str) {
  pen.save()
  pen.translate(center.x, center.y)
  pen.scale(height / 40.0, height / 40.0)
  pen.font = "italic 900 40px system-ui, sans-serif"
  pen.text_align = :center
  pen.text_baseline = :middle
  pen.fill_style = color
  pen.fill_text(text, 0, 0)
  pen.restore()
}

// A number from 0 to 1 that looks random, but is the same in every frame.
pub fn scatter(seed: Int) -> F64 {
  mixed = u32.wrap(seed) *% 2654435761
  F64(((mixed ^ (mixed >> 15)) *% 2246822519) >> 16) / 65536.0
}
