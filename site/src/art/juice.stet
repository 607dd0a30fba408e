// Draws the juice. Nothing orange strays outside the outline, since that's what the player judges.
import browser
import math { tau }
import ../rules/blob { Blob }
import ../rules/geometry { Line, Point, crossings, heading, part_in_front, point }
import ./paint {
  Pen, disc, fill_glowing, fill_with, oval, scatter, segment, stroke_with, trace_outline, write,
}

pub fn draw_shadow(pen: Pen, blob: Blob) {
  trace_outline(pen, blob.outline().map(corner => corner + point(0.06, 0.1) * blob.radius()))
  fill_with(pen, "rgb(4 8 22 / 0.3)")
}

pub fn draw_blob(pen: Pen, blob: Blob, seconds: F64) {
  claim before trace_outline(_, traced) { identical(traced, blob.outline()[..]) }
  claim trace_outline called

  (outline, radius) = (blob.outline(), blob.radius())
  pen.save()
  trace_outline(pen, outline)
  lit_from = blob.center - point(0.25, 0.3) * radius
  fill_glowing(pen, lit_from, 0.0, radius * 1.6, ["#ffd04d", "#ffab1f", "#fb8410", "#e85d04"])
  pen.clip()
  stroke_with(pen, "rgb(255 214 102 / 0.25)", radius * 0.2)
  stroke_with(pen, "rgb(255 226 140 / 0.7)", 2.0 + radius * 0.025)
  draw_pulp(pen, blob, seconds)
  draw_shine(pen, blob, outline)
  pen.restore()
}

// The pulp swirls slowly, and is carried in and out by the waves.
fn draw_pulp(pen: Pen, blob: Blob, seconds: F64) {
  for i in 0..blob.drops / 3 {
    angle = scatter(i).x * tau + seconds * (0.05 + 0.1 * scatter(i + 3).y)
    depth = scatter(i).y.sqrt() * 0.86 * blob.wobble.stretch(angle)
    fleck = blob.center + heading(angle) * (depth * blob.radius())
    if i % 5 == 0 {
      disc(pen, fleck, 2.6, "rgb(255 244 200 / 0.45)")
    } else {
      oval(pen, fleck, point(4.2, 1.5), angle * 3.0, "rgb(255 226 130 / 0.45)")
    }
  }
}

// Highlights follow the surface, so they slide about as it wobbles.
fn draw_shine(pen: Pen, blob: Blob, outline: [Point]) {
  for (from, to, inset, opacity) in [
    (0.57, 0.67, 0.76, 0.8), (0.71, 0.725, 0.76, 0.8), (0.06, 0.2, 0.84, 0.22),
  ] {
    first = (from * F64(outline.size)).to_int_clamped()
    last = (to * F64(outline.size)).to_int_clamped()
    pen.begin_path()
    for corner in outline[first..=last] {
      place = blob.center.mix(corner, inset)
      pen.line_to(place.x, place.y)
    }

    stroke_with(pen, "rgb(255 252 235 / {opacity})", blob.radius() * 0.085)
  }
}

// Marks where a press would cut, and shades one side so that the two are easier to compare.
pub fn draw_seam(pen: Pen, blob: Blob, line: Line) {
  claim before trace_outline(_, shaded) {
    identical(shaded, part_in_front(blob.outline(), line)[..])
  }

  claim before segment(_, from, to) { is_on_seam(from, blob, line) and is_on_seam(to, blob, line) }

  outline = blob.outline()
  trace_outline(pen, part_in_front(outline, line))
  fill_with(pen, "rgb(214 70 0 / 0.22)")

  // The line may pass through two lobes, and leave the juice in between.
  edges = crossings(outline, line).sorted_by(edge => edge.cross(line.normal))
  pen.set_line_dash([2, 8])
  for pair in edges.chunks(2) { segment(pen, pair[0], pair[1], "#fffaf0", 3.0) }
  pen.set_line_dash(List<F64>())
}

spec fn is_on_seam(place: Point, blob: Blob, line: Line) -> Bool {
  any edge in crossings(blob.outline(), line) { identical(edge, place) }
}

// A number that wouldn't fit inside its blob goes just above it, or below if that's a wall.
pub fn draw_drop_count(pen: Pen, blob: Blob) {
  claim before write(_, text) { text == "{blob.drops}" }
  claim write.calls.size == 1

  fits = blob.radius() > 26.0
  lift = (blob.radius() + 22.0) * (if blob.center.y < 80.0 { -1.0 } else { 1.0 })
  pen.font = "800 {(16.0 + blob.radius() * 0.26).clamp(26.0, 40.0).round()}px ui-rounded, system-ui, sans-serif"
  pen.text_align = :center
  pen.text_baseline = :middle
  pen.fill_style = if fits { "#6e2a00" } else { "#fff4dc" }
  write(pen, "{blob.drops}", blob.center + point(0.0, 2.0 - (if fits { 0.0 } else { lift })))
}
