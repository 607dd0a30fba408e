// The space station: its padded walls, which are painted once, and the view from its window.
import browser
import math { tau }
import ../rules/blob { cabin_height, cabin_width }
import ../rules/geometry { Point, heading, point }
import ./paint {
  Pen, disc, fill_fading, fill_glowing, fill_with, galley_height, galley_top, oval, scatter,
  scene_height, scene_width, stroke_with, trace_box, trace_circle, wall,
}

const window_center = point(790.0, 190.0)
const window_radius = 118.0
const earth_center = window_center + point(70.0, 290.0)
const earth_radius = 300.0

pub fn draw_walls(pen: Pen) {
  trace_box(pen, point(-wall, -wall), point(scene_width, scene_height), 0.0)
  fill_with(pen, "#0f1830")
  draw_quilting(pen)
  draw_window_frame(pen)
  draw_galley(pen)
  for y in [-wall, cabin_height] {
    draw_cushions(pen, point(0.0, y), point(cabin_width, 0.0), 10)
  }

  for x in [-wall, cabin_width] {
    draw_cushions(pen, point(x, 0.0), point(0.0, cabin_height), 6)
    for y in [-wall, cabin_height] { draw_corner(pen, point(x, y)) }
  }
}

fn draw_quilting(pen: Pen) {
  pad = point(cabin_width / 8.0, cabin_height / 4.0)
  for i in 0..32 {
    corner = pad.times(point(F64(i % 8), F64(i / 8)))
    trace_box(pen, corner + point(2.0, 2.0), pad - point(4.0, 4.0), 20.0)
    fill_glowing(pen, corner + pad * 0.42, 0.0, pad.x * 0.85, ["#243660", "#1f2f56", "#172445"])
    disc(pen, corner + pad / 2.0, 4.0, "#162241")
  }

  trace_box(pen, point(0.0, 0.0), point(cabin_width, cabin_height), 0.0)
  middle = point(cabin_width, cabin_height) / 2.0
  fill_glowing(pen, middle, 220.0, 640.0, ["rgb(6 10 26 / 0)", "rgb(6 10 26 / 0.55)"])
}

fn draw_cushions(pen: Pen, first: Point, span: Point, count: Int) {
  step = span / F64(count)
  across = if span.x > span.y { point(0.0, wall) } else { point(wall, 0.0) }
  for i in 0..count {
    corner = first + step * F64(i)
    trace_box(pen, corner + step * 0.01, step * 0.98 + across, 13.0)
    fill_fading(pen, corner, corner + across, ["#a9b3cb", "#f1efe9", "#dcdde2", "#8792b0"])
  }
}

fn draw_corner(pen: Pen, corner: Point) {
  trace_box(pen, corner, point(wall, wall), 11.0)
  fill_with(pen, "#56668f")
  disc(pen, corner + point(wall, wall) / 2.0, 4.5, "#2b375a")
}

fn draw_window_frame(pen: Pen) {
  disc(pen, window_center + point(0.0, 6.0), window_radius + 27.0, "rgb(6 10 26 / 0.4)")
  trace_circle(pen, window_center, window_radius + 22.0)
  reach = point(window_radius, window_radius)
  fill_fading(pen, window_center - reach, window_center + reach, ["#56689a", "#2e3d68"])
  for i in 0..12 {
    disc(pen, window_center + heading(tau * F64(i) / 12.0) * (window_radius + 12.0), 3.0, "#1b2748")
  }
}

fn draw_galley(pen: Pen) {
  trace_box(pen, point(-wall, galley_top), point(scene_width, galley_height), 0.0)
  fill_fading(pen, point(0.0, galley_top), point(0.0, galley_top + galley_height), [
    "#0b1226", "#1b2a4e",
  ])
}

pub fn draw_window(pen: Pen, seconds: F64) {
  pen.save()
  disc(pen, window_center, window_radius, "#04060f")
  pen.clip()
  for i in 0..36 {
    star = window_center + (scatter(i) * 2.0 - point(1.0, 1.0)) * window_radius
    twinkle = 0.6 + 0.3 * (seconds + F64(i)).sin()
    disc(pen, star, 0.7 + F64(i % 3) * 0.4, "rgb(230 238 255 / {twinkle})")
  }

  draw_earth(pen, seconds * 0.012)
  pen.restore()
  trace_circle(pen, window_center, window_radius)
  stroke_with(pen, "#111a33", 5.0)
}

fn draw_earth(pen: Pen, turn: F64) {
  trace_circle(pen, earth_center, earth_radius + 26.0)
  fill_glowing(pen, earth_center, earth_radius, earth_radius + 26.0, [
    "rgb(96 178 255 / 0.6)",
    "rgb(96 178 255 / 0)",
  ])
  disc(pen, earth_center, earth_radius, "#1c5aa6")
  pen.clip()
  draw_patches(pen, 60, turn, point(34.0, 13.0), "#35866f")
  draw_patches(pen, 110, turn * 1.5 + 1.0, point(24.0, 3.5), "rgb(255 255 255 / 0.6)")
  trace_circle(pen, earth_center, earth_radius)
  fill_glowing(pen, earth_center, earth_radius - 130.0, earth_radius, [
    "rgb(6 16 50 / 0.6)",
    "rgb(30 90 170 / 0.15)",
    "rgb(150 210 255 / 0.55)",
  ])
}

// Land or cloud, scattered round the Earth's rim. Most of it is out of sight at any time.
fn draw_patches(pen: Pen, count: Int, turn: F64, size: Point, color: Str) {
  for i in 0..count {
    angle = scatter(i).x * tau - turn
    center = earth_center + heading(angle) * (earth_radius - 6.0 - 120.0 * scatter(i).y)
    if (center - window_center).length() > window_radius + 2.0 * size.x { continue }
    tilt = angle + tau / 4.0
    beside = center + heading(tilt) * (size.x * 0.6) + heading(angle) * size.y
    oval(pen, center, size * (0.6 + scatter(i + 7).y * 0.7), tilt, color)
    oval(pen, beside, size * 0.6, tilt, color)
  }
}
