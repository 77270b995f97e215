// The few marks that all the drawings are made of.
import browser
import math { tau }

pub type Pen = CanvasRenderingContext2D

// Wipes a canvas, and returns a pen for which the canvas is `width` across and centered on (0, 0).
pub fn centered_pen(canvas: HTMLCanvasElement, width: Int) -> Pen? {
  pen = try canvas.get_context("2d")
  pen.reset_transform()
  pen.clear_rect(0, 0, canvas.width, canvas.height)
  scale = F64(canvas.width) / F64(width)
  pen.set_transform(scale, 0, 0, scale, F64(canvas.width) / 2.0, F64(canvas.height) / 2.0)
  pen.line_cap = :round
  pen.line_join = :round
  pen
}

pub fn trace_oval(pen: Pen, x: F64, y: F64, radius_x: F64, radius_y: F64) {
  pen.begin_path()
  pen.ellipse(x, y, radius_x, radius_y, 0, 0, tau)
}

pub fn fill(pen: Pen, color: Str) {
  pen.fill_style = color
  pen.fill()
}

pub fn outline(pen: Pen, width: F64, color: Str) {
  pen.line_width = width
  pen.stroke_style = color
  pen.stroke()
}

pub fn disc(pen: Pen, x: F64, y: F64, radius: F64, color: Str) {
  trace_oval(pen, x, y, radius, radius)
  fill(pen, color)
}

pub fn line(pen: Pen, from: (F64, F64), to: (F64, F64), width: F64, color: Str) {
  // Some browsers draw nothing for a line of no length.
  if from == to { return disc(pen, from.0, from.1, width / 2.0, color) }
  pen.begin_path()
  pen.move_to(from.0, from.1)
  pen.line_to(to.0, to.1)
  outline(pen, width, color)
}
