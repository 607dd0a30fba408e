// The scene's measurements, and the strokes that all of its drawings share. Drawings use the
// cabin's own units, so (0, 0) is the cabin's top left corner, just inside the padding.
import browser
import math { tau }
import ../rules/blob { cabin_height, cabin_width }
import ../rules/geometry { Point, point }

pub const wall = 30.0

// The crew wait in the galley, below the cabin.
pub const galley_top = cabin_height + wall
pub const galley_height = 170.0

pub const scene_width = cabin_width + 2.0 * wall
pub const scene_height = wall + galley_top + galley_height

pub type Pen = CanvasRenderingContext2D

// Gives the canvas this many pixels across, clears it, and sets its pen to the scene's units.
pub fn prepare(pen: Pen, pixels_across: Int) {
  scale = F64(pixels_across) / scene_width
  pixels_down = (scene_height * scale).round().to_int_clamped()
  if pen.canvas.width != pixels_across or pen.canvas.height != pixels_down {
    pen.canvas.width = pixels_across
    pen.canvas.height = pixels_down
  }

  pen.set_transform(scale, 0.0, 0.0, scale, wall * scale, wall * scale)
  pen.clear_rect(-wall, -wall, scene_width + 1.0, scene_height + 1.0)
  pen.line_cap = :round
  pen.line_join = :round
}

pub fn trace_circle(pen: Pen, center: Point, radius: F64) {
  pen.begin_path()
  pen.arc(center.x, center.y, radius, 0, tau)
}

pub fn trace_outline(pen: Pen, outline: [Point]) {
  pen.begin_path()
  for corner in outline { pen.line_to(corner.x, corner.y) }
  pen.close_path()
}

pub fn fill_with(pen: Pen, color: Str) {
  pen.fill_style = color
  pen.fill()
}

pub fn stroke_with(pen: Pen, color: Str, width: F64) {
  pen.stroke_style = color
  pen.line_width = width
  pen.stroke()
}

pub fn disc(pen: Pen, center: Point, radius: F64, color: Str) {
  trace_circle(pen, center, radius)
  fill_with(pen, color)
}

pub fn oval(pen: Pen, center: Point, radii: Point, angle: F64, color: Str) {
  pen.begin_path()
  pen.ellipse(center.x, center.y, radii.x, radii.y, angle, 0, tau)
  fill_with(pen, color)
}

pub fn trace_box(pen: Pen, corner: Point, size: Point, rounding: F64) {
  pen.begin_path()
  pen.round_rect(corner.x, corner.y, size.x, size.y, rounding)
}

pub fn segment(pen: Pen, from: Point, to: Point, color: Str, width: F64) {
  pen.begin_path()
  pen.move_to(from.x, from.y)
  pen.line_to(to.x, to.y)
  stroke_with(pen, color, width)
}

pub fn write(pen: Pen, text: Str, place: Point) { pen.fill_text(text, place.x, place.y) }

// Fills the traced path with colors that run from one point to another, evenly spaced.
pub fn fill_fading(pen: Pen, from: Point, to: Point, colors: [Str]) {
  fill_gradient(pen, pen.create_linear_gradient(from.x, from.y, to.x, to.y), colors)
}

// The same, with colors that run outward from a center.
pub fn fill_glowing(pen: Pen, center: Point, inner: F64, outer: F64, colors: [Str]) {
  gradient = pen.create_radial_gradient(center.x, center.y, inner, center.x, center.y, outer)
  fill_gradient(pen, gradient, colors)
}

fn fill_gradient(pen: Pen, gradient: CanvasGradient, colors: [Str]) {
  for i, color in colors {
    gradient.add_color_stop(F64(i) / F64(colors.size - 1), color)
  }

  pen.fill_style = gradient
  pen.fill()
}

// The `i`th of a run of points that spread evenly over a square of side 1, with no visible pattern.
pub fn scatter(i: Int) -> Point {
  point((F64(i) * 0.754878 + 0.5).floor_mod(1.0), (F64(i * i) * 0.569840 + 0.5).floor_mod(1.0))
}

// Goes from 0 to 1 as `progress` does, with a gentle start and finish.
pub fn ease(progress: F64) -> F64 {
  t = progress.clamp(0.0, 1.0)
  t * t * (3.0 - 2.0 * t)
}
