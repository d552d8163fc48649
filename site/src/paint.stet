// Short ways to draw the few shapes that everything is made of.
import browser
import math { tau }
import ./plane { Vector }
import ./tower { Area }

pub type Pen = CanvasRenderingContext2D

pub fn disc(pen: Pen, center: Vector, radius: F64, color: Str) {
  oval(pen, center, radius, radius, color)
}

pub fn oval(pen: Pen, center: Vector, across: F64, down: F64, color: Str) {
  pen.fill_style = color
  pen.begin_path()
  pen.ellipse(center.x, center.y, across, down, 0, 0, tau)
  pen.fill()
}

pub fn ring(pen: Pen, center: Vector, radius: F64, width: F64, color: Str) {
  pen.begin_path()
  pen.arc(center.x, center.y, radius, 0, tau)
  stroke(pen, width, color)
}

pub fn box(pen: Pen, x: F64, y: F64, width: F64, height: F64, color: Str, radius: F64 = 0.0) {
  pen.fill_style = color
  if radius == 0.0 { return pen.fill_rect(x, y, width, height) }
  pen.begin_path()
  pen.round_rect(x, y, width, height, radius)
  pen.fill()
}

// Fills an area with whatever the pen is loaded with.
pub fn fill_area(pen: Pen, area: Area) {
  pen.fill_rect(area.left, area.top, area.right - area.left, area.bottom - area.top)
}

pub fn clear_area(pen: Pen, area: Area) {
  pen.clear_rect(area.left, area.top, area.right - area.left, area.bottom - area.top)
}

pub fn clip_to(pen: Pen, area: Area) {
  pen.begin_path()
  pen.rect(area.left, area.top, area.right - area.left, area.bottom - area.top)
  pen.clip()
}

pub fn line(pen: Pen, points: [Vector], width: F64, color: Str) {
  trace_path(pen, points)
  stroke(pen, width, color)
}

pub fn polygon(pen: Pen, points: [Vector], color: Str) {
  trace_path(pen, points)
  pen.fill_style = color
  pen.fill()
}

fn trace_path(pen: Pen, points: [Vector]) {
  pen.begin_path()
  for point in points { pen.line_to(point.x, point.y) }
}

pub fn stroke(pen: Pen, width: F64, color: Str) {
  pen.line_width = width
  pen.line_cap = :round
  pen.line_join = :round
  pen.stroke_style = color
  pen.stroke()
}

// Loads the pen with a blend from one color at `top` to another at `bottom`.
pub fn load_gradient(pen: Pen, top: F64, bottom: F64, from: Str, to: Str) {
  gradient = pen.create_linear_gradient(0, top, 0, bottom)
  gradient.add_color_stop(0, from)
  gradient.add_color_stop(1, to)
  pen.fill_style = gradient
}

pub fn load_font(pen: Pen, size: F64) {
  pen.font = "800 {size}px ui-rounded, 'Trebuchet MS', system-ui, sans-serif"
  pen.text_align = :center
  pen.text_baseline = :middle
}

// Words on a colored tag.
pub fn label(pen: Pen, words: Str, center: Vector, color: Str, size: F64 = 17.0) {
  load_font(pen, size)
  width = pen.measure_text(words).width + size * 1.2
  box(
    pen,
    center.x - width / 2.0,
    center.y - size * 0.9,
    width,
    size * 1.8,
    color,
    radius: size * 0.9,
  )
  pen.fill_style = "#ffffff"
  pen.fill_text(words, center.x, center.y + 1.0)
}

// A number from 0 to 1 that looks random, and is always the same for the same `index` and `salt`.
pub fn noise(index: Int, salt: Int) -> F64 {
  ((F64(index) * 12.9898 + F64(salt) * 78.233).sin() * 43758.5453).floor_mod(1.0)
}

// Past two pixels to one, a canvas costs more and looks no better.
pub fn pixel_ratio() -> F64 { min(window.device_pixel_ratio, 2.0) }

// Gives a canvas as many pixels as it covers on the screen, and returns its size in CSS pixels.
pub fn fit(canvas: HTMLCanvasElement) -> Vector {
  size = plane.at(F64(max(1, canvas.client_width)), F64(max(1, canvas.client_height)))
  width = (size.x * pixel_ratio()).round().to_int_clamped()
  height = (size.y * pixel_ratio()).round().to_int_clamped()
  if canvas.width != width { canvas.width = width }
  if canvas.height != height { canvas.height = height }
  size
}
