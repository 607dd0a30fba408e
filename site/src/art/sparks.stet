// Glints that mark a snip, a merge or a fair drink. They aren't orange, since no juice is spilled.
import browser
import math { tau }
import ../rules/geometry { Point, heading }
import ./paint { Pen, fill_with, scatter, trace_outline }

const lifetime_seconds = 0.9

pub data Burst { center: Point, radius: F64, age: F64 = 0.0 }

pub fn advance(edit bursts: List<Burst>, seconds: F64) {
  for edit burst in bursts { burst.age += seconds }
  bursts.retain(burst => burst.age < lifetime_seconds)
}

pub fn draw(pen: Pen, burst: Burst) {
  fading = 1.0 - burst.age / lifetime_seconds
  spread = burst.radius * (1.0 - fading.powi(3))
  for i in 0..12 {
    place = burst.center
      + heading(tau * F64(i) / 12.0 + scatter(i).x) * (spread * (0.6 + 0.6 * scatter(i).y))
    draw_glint(
      pen,
      place,
      fading * (7.0 + 7.0 * scatter(i).x),
      if i % 2 == 0 { "#ffffff" } else { "#8ff5e0" },
    )
  }
}

fn draw_glint(pen: Pen, center: Point, size: F64, color: Str) {
  corners = List.filled_by(
    8,
    i => center + heading(tau * F64(i) / 8.0) * (if i % 2 == 0 { size } else { size * 0.3 }),
  )
  trace_outline(pen, corners)
  fill_with(pen, color)
}
