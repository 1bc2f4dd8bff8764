// Shorthand for the few kinds of mark that the picture is made of.
import browser
import math { tau }
import ../physics/vector { Vec2 }

pub type Pen { context: CanvasRenderingContext2D }

// Fits the canvas to its size on the page, and wipes it. The pen then works in CSS pixels.
pub fn Pen.for_canvas(canvas: HTMLCanvasElement) -> Pen? {
  ratio = min(window.device_pixel_ratio, 2.0)
  width = (F64(canvas.client_width) * ratio).round().to_int_clamped(1, 16000)
  height = (F64(canvas.client_height) * ratio).round().to_int_clamped(1, 16000)
  if canvas.width != width { canvas.width = width }
  if canvas.height != height { canvas.height = height }
  context = try canvas.get_context("2d")
  context.reset_transform()
  context.clear_rect(0, 0, width, height)
  context.scale(ratio, ratio)
  context.line_cap = :round
  context.line_join = :round
  Pen { context }
}

// Draws with everything faded to `opacity`.
pub fn Pen.faded(self, opacity: F64, draw: fn()) {
  before = @context.global_alpha
  @context.global_alpha = before * opacity.clamp(0.0, 1.0)
  draw()
  @context.global_alpha = before
}

// Draws only what falls inside a circle.
pub fn Pen.inside_disc(self, center: Vec2, radius: F64, draw: fn()) {
  @context.save()
  @context.begin_path()
  @context.arc(center.x, center.y, radius, 0, tau)
  @context.clip()
  draw()
  @context.restore()
}

fn Pen.trace(self, points: [Vec2]) {
  @context.begin_path()
  for point in points { @context.line_to(point.x, point.y) }
}

fn Pen.stroke(self, width: F64, color: Str) {
  @context.line_width = width
  @context.stroke_style = color
  @context.stroke()
}

// Draws round the last shape.
pub fn Pen.outline(self, width: F64, color: Str) {
  @context.close_path()
  @stroke(width, color)
}

// Fills in the last shape.
pub fn Pen.fill(self, color: Str) {
  @context.fill_style = color
  @context.fill()
}

pub fn Pen.line(self, points: [Vec2], width: F64, color: Str) {
  @trace(points)
  @stroke(width, color)
}

pub fn Pen.lines(self, lines: [List<Vec2>], width: F64, color: Str) {
  @context.begin_path()
  for line in lines {
    for i, point in line {
      if i == 0 { @context.move_to(point.x, point.y) } else { @context.line_to(point.x, point.y) }
    }
  }

  @stroke(width, color)
}

pub fn Pen.curve(self, start: Vec2, bend: Vec2, end: Vec2, width: F64, color: Str) {
  @trace([start])
  @context.quadratic_curve_to(bend.x, bend.y, end.x, end.y)
  @stroke(width, color)
}

pub fn Pen.polygon(self, points: [Vec2], color: Str) {
  @trace(points)
  @fill(color)
}

pub fn Pen.oval(self, center: Vec2, half_width: F64, half_height: F64, color: Str) {
  @context.begin_path()
  @context.ellipse(center.x, center.y, half_width, half_height, 0, 0, tau)
  @fill(color)
}

pub fn Pen.disc(self, center: Vec2, radius: F64, color: Str) {
  @oval(center, radius, radius, color)
}

pub fn Pen.rectangle(self, x: F64, y: F64, width: F64, height: F64, color: Str) {
  @context.fill_style = color
  @context.fill_rect(x, y, width, height)
}

// Fills the canvas's whole width from `top` to `bottom`, with colors that blend down it.
pub fn Pen.band(self, top: F64, bottom: F64, colors: [Str]) {
  blend = @context.create_linear_gradient(0, top, 0, bottom)
  for i, color in colors { blend.add_color_stop(F64(i) / F64(colors.size - 1), color) }
  @context.fill_style = blend
  @context.fill_rect(0, top, @context.canvas.client_width, bottom - top)
}

// A soft pool of light. `rgb` is three numbers, such as "255 200 120".
pub fn Pen.glow(self, center: Vec2, radius: Vec2, rgb: Str, opacity: F64) {
  blend = @context.create_radial_gradient(0, 0, 0, 0, 0, 1)
  blend.add_color_stop(0, "rgb({rgb} / {opacity})")
  blend.add_color_stop(0.45, "rgb({rgb} / {opacity * 0.4})")
  blend.add_color_stop(1, "rgb({rgb} / 0)")
  @context.save()
  @context.transform(radius.x, 0, 0, radius.y, center.x, center.y)
  @context.fill_style = blend
  @context.fill_rect(-1, -1, 2, 2)
  @context.restore()
}

fn Pen.choose_font(self, size: F64) {
  @context.font = "700 {size}px ui-rounded, system-ui, sans-serif"
  @context.text_align = :center
  @context.text_baseline = :middle
}

pub fn Pen.width_of(self, words: Str, size: F64) -> F64 {
  @choose_font(size)
  @context.measure_text(words).width
}

pub fn Pen.write(self, words: Str, middle: Vec2, size: F64, color: Str) {
  @choose_font(size)
  @context.fill_style = color
  @context.fill_text(words, middle.x, middle.y)
}
