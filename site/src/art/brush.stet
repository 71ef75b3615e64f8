// Small things that every drawing uses.
import browser
import codec
import math { tau }
import ../rules/point { Point }

pub type Pen = CanvasRenderingContext2D

pub data Vector { x: F64 = 0.0, y: F64 = 0.0 }
pub Vector is vector

pub fn xy(x: F64, y: F64) -> Vector { Vector { x, y } }
pub fn place(point: Point) -> Vector { xy(F64(point.x), F64(point.y)) }
pub fn toward(angle: F64) -> Vector { xy(angle.cos(), angle.sin()) }

pub fn Vector.point(self) -> Point { Point.nearest_to(@x, @y) }
pub fn Vector.length(self) -> F64 { @x.hypot(@y) }
pub fn Vector.angle(self) -> F64 { @y.atan2(@x) }
pub fn Vector.mix(self, other: Vector, share: F64) -> Vector { self + (other - self) * share }

pub fn Vector.turned(self, angle: F64) -> Vector {
  xy(@x * angle.cos() - @y * angle.sin(), @x * angle.sin() + @y * angle.cos())
}

// The same turn, taken the short way round.
pub fn shortest_turn(angle: F64) -> F64 { (angle + tau / 2.0).floor_mod(tau) - tau / 2.0 }

pub fn is_in_oval(center: Vector, across: F64, down: F64, point: Vector) -> Bool {
  xy((point.x - center.x) / across, (point.y - center.y) / down).length() <= 1.0
}

// A line from inside an outline crosses it an odd number of times.
pub fn is_in_outline(outline: [Vector], point: Vector) -> Bool {
  var is_inside = false
  for i, a in outline {
    b = outline[(i + 1) % outline.size]
    if (a.y < point.y) != (b.y < point.y) and a.mix(b, (point.y - a.y) / (b.y - a.y)).x < point.x {
      is_inside = not is_inside
    }
  }

  is_inside
}

// A number from -1 to 1 that looks random, and is always the same for one seed.
pub fn wobble(seed: Int) -> F64 {
  ((F64(seed) * 12.9898).sin() * 43758.5453).floor_mod(2.0) - 1.0
}

// Mixes a color such as "#4f9be0" with white, or with a warm black if `amount` is negative.
pub fn shade(color: Str, amount: F64) -> Text {
  channels = codec.from_hex(color[1..]) else panic("{color} isn't a color")
  goal = if amount < 0.0 { [40.0, 16.0, 30.0] } else { [255.0, 255.0, 255.0] }
  mixed = List.filled_by(3, i => F64(channels[i]) + (goal[i] - F64(channels[i])) * amount.abs())
  "rgb({mixed.map(channel => channel.to_fixed(0)).join(" ")})"
}

// Draws with the origin moved, turned and scaled, and then puts the pen back as it was.
pub fn drawn_at(pen: Pen, origin: Vector, draw: fn(), angle: F64 = 0.0, scale: F64 = 1.0) {
  pen.save()
  pen.translate(origin.x, origin.y)
  pen.rotate(angle)
  pen.scale(scale, scale)
  draw()
  pen.restore()
}

pub fn trace_oval(pen: Pen, center: Vector, across: F64, down: F64, angle: F64 = 0.0) {
  pen.begin_path()
  pen.ellipse(center.x, center.y, across, down, angle, 0, tau)
}

pub fn oval(pen: Pen, center: Vector, across: F64, down: F64, color: Str, angle: F64 = 0.0) {
  trace_oval(pen, center, across, down, angle: angle)
  fill(pen, color)
}

pub fn dot(pen: Pen, center: Vector, radius: F64, color: Str) {
  oval(pen, center, radius, radius, color)
}

pub fn line(pen: Pen, from: Vector, to: Vector, width: F64, color: Str) {
  curve(pen, from, from.mix(to, 0.5), to, width, color)
}

pub fn curve(pen: Pen, from: Vector, via: Vector, to: Vector, width: F64, color: Str) {
  pen.begin_path()
  pen.move_to(from.x, from.y)
  pen.quadratic_curve_to(via.x, via.y, to.x, to.y)
  stroke(pen, width, color)
}

pub fn block(pen: Pen, corner: Vector, size: Vector, color: Str, radius: F64 = 0.0) {
  pen.begin_path()
  pen.round_rect(corner.x, corner.y, size.x, size.y, radius)
  fill(pen, color)
}

pub fn fill(pen: Pen, color: Str) {
  pen.fill_style = color
  pen.fill()
}

pub fn stroke(pen: Pen, width: F64, color: Str) {
  pen.line_width = width
  pen.stroke_style = color
  pen.stroke()
}

// A gradient through evenly spaced colors.
pub fn blend(pen: Pen, from: Vector, to: Vector, colors: [Str]) -> CanvasGradient {
  gradient = pen.create_linear_gradient(from.x, from.y, to.x, to.y)
  for i, color in colors {
    gradient.add_color_stop(F64(i) / F64(colors.size - 1), color)
  }

  gradient
}

// The part of a drawing that a canvas shows.
pub data Pane { left: F64 = 0.0, width: F64, height: F64 }

// Gives a canvas one pixel for each of the screen's, wipes it, and returns a pen that draws in the
// pane's units.
pub fn start_drawing(canvas: HTMLCanvasElement, pane: Pane) -> Pen? {
  pixels = (F64(canvas.client_width) * min(window.device_pixel_ratio, 2.0)).round()
  scale = pixels / pane.width
  if F64(canvas.width) != pixels or F64(canvas.height) != (pane.height * scale).round() {
    canvas.width = pixels
    canvas.height = (pane.height * scale).round()
  }

  pen = try canvas.get_context("2d")
  pen.reset_transform()
  pen.clear_rect(0, 0, canvas.width, canvas.height)
  pen.set_transform(scale, 0, 0, scale, -pane.left * scale, 0)
  pen.line_cap = :round
  pen.line_join = :round
  pen
}

// A pen whose unit is this many pixels, on a new canvas that isn't on the page.
pub fn offscreen_pen(size: Vector, unit: F64) -> Pen? {
  canvas = document.create_element("canvas")
  canvas.width = size.x
  canvas.height = size.y
  pen = try canvas.get_context("2d")
  pen.scale(unit, unit)
  pen
}

// This leaves room for a wide font. It isn't measured, so that a tap can be judged without a pen.
pub fn label_size(text: Str) -> Vector { xy(7.5 * F64(text.char_count()) + 28.0, 20) }

// A few words on a small paper tag.
pub fn label(pen: Pen, text: Str, center: Vector, paper: Str = "#fffcf4c8", ink: Str = "#4a3626") {
  pen.font = "600 14px system-ui, sans-serif"
  pen.text_align = :center
  pen.text_baseline = :middle
  size = label_size(text)
  block(pen, center - size / 2.0, size, paper, radius: 9)
  pen.fill_style = ink
  pen.fill_text(text, center.x, center.y + 0.5, max_width: size.x - 10.0)
}

// A tag that asks the keeper to do something.
pub fn prompt(pen: Pen, text: Str, center: Vector) {
  label(pen, text, center, paper: "#a8366c", ink: "#ffffff")
}
