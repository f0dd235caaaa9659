// Small helpers for drawing on a canvas.
import browser
import math { tau }

pub type Pen = CanvasRenderingContext2D

pub data Box { x: F64, y: F64, width: F64, height: F64 }

pub fn Box.right(self) -> F64 { @x + @width }
pub fn Box.bottom(self) -> F64 { @y + @height }
pub fn Box.middle_x(self) -> F64 { @x + @width / 2.0 }
pub fn Box.middle_y(self) -> F64 { @y + @height / 2.0 }

// Wipes a canvas and gives it as many pixels as the screen has, for a picture of this size.
pub fn prepare(canvas: HTMLCanvasElement, width: F64, height: F64) -> Pen? {
  pen = try canvas.get_context("2d")
  scale = F64(canvas.client_width) * window.device_pixel_ratio / width
  across = (width * scale).round().to_int_clamped(1, 8192)
  down = (height * scale).round().to_int_clamped(1, 8192)
  if canvas.width != across { canvas.width = across }
  if canvas.height != down { canvas.height = down }
  pen.set_transform(F64(across) / width, 0, 0, F64(down) / height, 0, 0)
  pen.clear_rect(0, 0, width, height)
  pen
}

pub fn prefers_stillness() -> Bool { Window.matches_media("(prefers-reduced-motion: reduce)") }

pub fn fill_box(pen: Pen, box: Box, color: Str) {
  pen.fill_style = color
  pen.fill_rect(box.x, box.y, box.width, box.height)
}

pub fn trace_rounded(pen: Pen, box: Box, radius: F64) {
  pen.begin_path()
  pen.round_rect(box.x, box.y, box.width, box.height, radius)
}

pub fn trace_points(pen: Pen, points: [(F64, F64)]) {
  pen.begin_path()
  for (x, y) in points { pen.line_to(x, y) }
}

pub fn stroke(pen: Pen, color: Str, width: F64) {
  pen.stroke_style = color
  pen.line_width = width
  pen.line_join = :round
  pen.line_cap = :round
  pen.stroke()
}

pub fn line(pen: Pen, points: [(F64, F64)], color: Str, width: F64) {
  trace_points(pen, points)
  stroke(pen, color, width)
}

pub fn polygon(pen: Pen, points: [(F64, F64)], color: Str) {
  trace_points(pen, points)
  pen.fill_style = color
  pen.fill()
}

pub fn dot(pen: Pen, x: F64, y: F64, radius: F64, color: Str) {
  pen.begin_path()
  pen.arc(x, y, radius, 0, tau)
  pen.fill_style = color
  pen.fill()
}

pub fn label(
  pen: Pen,
  text: Str,
  x: F64,
  y: F64,
  color: Str,
  align: CanvasTextAlign = :center,
  size: Int = 11,
) {
  pen.font = "600 {size}px system-ui, sans-serif"
  pen.text_align = align
  pen.text_baseline = :middle
  pen.fill_style = color
  pen.fill_text(text, x, y)
}

// Evenly spaced colors, from one height down to another.
pub fn fade(pen: Pen, top: F64, bottom: F64, colors: [Str]) -> CanvasGradient {
  gradient = pen.create_linear_gradient(0, top, 0, bottom)
  for i, color in colors {
    gradient.add_color_stop(F64(i) / F64(colors.size - 1), color)
  }

  gradient
}
