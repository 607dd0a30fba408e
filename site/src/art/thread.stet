// Draws the loop. Its far half goes behind the juice and its near half in front, so that a blob
// seems to pass through it.
import browser
import math { pi }
import ../rules/blob { cabin_height }
import ../rules/geometry { Point, heading, point }
import ../rules/thread { Loop, loop_radius, reopening_seconds }
import ./paint { Pen, disc, ease, fill_with, segment, stroke_with, trace_box }

const thread_color = "#8ff5e0"

// How wide the open loop looks, since it's turned a little toward the player.
const half_width = 17.0

// The fraction of a snap that's spent closing.
const closing = 0.14

pub fn draw_far_half(pen: Pen, thread: Loop) {
  trace_half(pen, thread, pi / 2.0)
  stroke_with(pen, "#3f9c98", 3.0)
}

pub fn draw_near_half(pen: Pen, thread: Loop, has_juice: Bool, seconds: F64) {
  trace_half(pen, thread, -pi / 2.0)
  if has_juice { stroke_with(pen, "rgb(143 245 224 / 0.22)", 12.0) }
  stroke_with(pen, if has_juice { "#e6fffa" } else { thread_color }, 3.5)
  for side in [-1.0, 1.0] {
    outward = heading(thread.angle).perpendicular() * side
    knot = thread.center + outward * (loop_radius * openness(thread))
    if thread.rigging == :clipped {
      draw_clip(pen, knot, if outward.y < 0.0 { 0.0 } else { cabin_height })
    } else {
      draw_tail(pen, knot, outward, seconds)
    }

    disc(pen, knot, 5.0, thread_color)
  }
}

fn trace_half(pen: Pen, thread: Loop, from: F64) {
  size = point(half_width, loop_radius) * openness(thread)
  pen.begin_path()
  pen.ellipse(thread.center.x, thread.center.y, size.x, size.y, thread.angle, from, from + pi)
}

fn openness(thread: Loop) -> F64 {
  progress = 1.0 - thread.seconds_until_open / reopening_seconds
  if progress < closing {
    1.0 - progress / closing
  } else {
    ease((progress - closing) / (1.0 - closing))
  }
}

fn draw_clip(pen: Pen, knot: Point, wall_y: F64) {
  segment(pen, knot, point(knot.x, wall_y), thread_color, 2.0)
  trace_box(pen, point(knot.x - 12.0, wall_y - 14.0), point(24.0, 28.0), 6.0)
  fill_with(pen, "#2aa596")
  disc(pen, point(knot.x, wall_y), 4.0, "#0f3f45")
}

fn draw_tail(pen: Pen, knot: Point, outward: Point, seconds: F64) {
  pen.begin_path()
  for i in 0..=10 {
    sway = (seconds * 2.2 - F64(i) * 0.6).sin() * F64(i) * 0.7
    place = knot + outward * (F64(i) * 4.0) + outward.perpendicular() * sway
    pen.line_to(place.x, place.y)
  }

  stroke_with(pen, thread_color, 2.0)
}
