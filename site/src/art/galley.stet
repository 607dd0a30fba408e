// The crew and their cups, in a row below the cabin. A cup's area is in proportion to its drops.
import browser
import math { pi }
import ../rules/blob { area_per_drop }
import ../rules/breakfast { Order }
import ../rules/geometry { Point, point }
import ../rules/serving { Drink }
import ./astronaut { Face }
import ./paint {
  Pen, disc, ease, fill_fading, fill_with, galley_top, oval, scene_width, segment, stroke_with,
  trace_box, wall,
}

const cup_area_per_drop = 76.0
const cup_floor = galley_top + 150.0

// How large juice looks in a cup, compared with in the cabin.
pub fn juice_scale() -> F64 { (cup_area_per_drop / area_per_drop).sqrt() }

// Each has an equal part of the width, as their name plates do.
fn place_x(orders: [Order], index: Int) -> F64 {
  (F64(index) + 0.5) * scene_width / F64(orders.size) - wall
}

fn cup_size(drops: Int) -> Point {
  width = (F64(drops) * cup_area_per_drop / 1.5).sqrt()
  point(width, width * 1.5)
}

pub fn cup_mouth(orders: [Order], index: Int) -> Point {
  size = cup_size(orders[index].drops)
  point(place_x(orders, index) + 24.0 + size.x / 2.0, cup_floor - size.y)
}

fn head_place(orders: [Order], index: Int, seconds: F64) -> Point {
  point(
    place_x(orders, index) - 32.0,
    galley_top + 72.0 + 4.0 * (seconds * 0.9 + F64(index) * 2.1).sin(),
  )
}

// Each of them keeps an eye on the nearest of the `sights`, or else on their own cup.
pub fn draw_waiting(pen: Pen, orders: [Order], sights: [Point], seconds: F64) {
  for i, order in orders {
    head = head_place(orders, i, seconds)
    sight = sights.min_by(sight => (sight.x - head.x).abs()) else cup_mouth(orders, i)
    face = Face {
      verdict: none,
      gaze: (sight - head).normalize_or_zero(),
      is_blinking: is_blinking(i, seconds),
    }

    draw_member(pen, orders, i, face, seconds)
    draw_glass(pen, cup_mouth(orders, i), cup_size(order.drops))
  }
}

pub fn draw_served(pen: Pen, orders: [Order], drinks: [Drink], filled: F64, seconds: F64) {
  // Everyone is drawn, and each face shows how its own astronaut fared.
  claim every i in 0..drinks.size { draw_member(index: i) called }
  claim before draw_member(_, crew, index, face) {
    crew == orders and drinks.get(index) is some(drink) and face.verdict == some(drink.verdict())
  }

  for i, drink in drinks {
    face = Face {
      verdict: drink.verdict(),
      gaze: point(0.8, 0.5),
      is_blinking: is_blinking(i, seconds),
    }

    draw_member(pen, orders, i, face, seconds)
    draw_drink(pen, cup_mouth(orders, i), drink, ease(filled), seconds)
    draw_glass(pen, cup_mouth(orders, i), cup_size(drink.wanted))
  }
}

fn is_blinking(index: Int, seconds: F64) -> Bool {
  (seconds + 1.0 + F64(index) * 1.7).floor_mod(4.3) < 0.13
}

fn draw_member(pen: Pen, orders: [Order], index: Int, face: Face, seconds: F64) {
  claim astronaut.draw called
  claim before astronaut.draw(_, member, drawn) {
    orders.get(index)?.member == member and identical(drawn, face)
  }

  head = head_place(orders, index, seconds)
  hand = point(cup_mouth(orders, index).x, cup_floor + 8.0)
  segment(pen, head + point(26.0, 66.0), hand + point(-22.0, 4.0), "#b9c2d9", 20.0)
  oval(pen, hand, point(22.0, 8.0), 0.0, "#f6f7fb")
  pen.save()
  pen.translate(head.x, head.y)
  pen.rotate(
    if face.verdict == some(:content) { 0.09 * (seconds * 6.0 + F64(index)).sin() } else { 0.0 }
  )
  astronaut.draw(pen, orders[index].member, face)
  pen.restore()
}

// Juice that isn't in the cup clings to its mouth as a ball, since there's nowhere for it to fall.
fn draw_drink(pen: Pen, mouth: Point, drink: Drink, filled: F64, seconds: F64) {
  size = cup_size(drink.wanted)
  corner = mouth - point(size.x / 2.0, 0.0)
  inside = F64(min(drink.got, drink.wanted)) * filled
  level = size.y * inside / F64(drink.wanted)
  draw_hatching(pen, corner, size, "rgb(255 138 158 / {0.7 * filled})")
  trace_box(pen, corner + point(0.0, size.y - level), point(size.x, level), 3.0)
  fill_fading(pen, mouth, mouth + point(0.0, size.y), ["#ffc233", "#fb8410"])

  radius = ((F64(drink.got) - inside) * cup_area_per_drop / pi).sqrt()
  squeeze = 1.0 + 0.08 * (seconds * 7.0).sin()
  ball = mouth - point(0.0, radius * 0.85)
  oval(pen, ball, point(radius * squeeze, radius / squeeze), 0.0, "#ffb824")
  disc(pen, ball - point(0.35, 0.35) * radius, radius * 0.16, "rgb(255 252 235 / 0.8)")
}

// Wherever the juice doesn't cover this, it marks what's missing.
fn draw_hatching(pen: Pen, corner: Point, size: Point, color: Str) {
  pen.save()
  trace_box(pen, corner, size, 3.0)
  pen.clip()
  for step in 0..((size.x + size.y) / 11.0).ceil().to_int_clamped() {
    start = corner + point(0.0, F64(step) * 11.0)
    segment(pen, start, start + point(size.x, -size.x), color, 2.0)
  }

  pen.restore()
}

fn draw_glass(pen: Pen, mouth: Point, size: Point) {
  corner = mouth - point(size.x / 2.0, 0.0)
  trace_box(pen, corner - point(1.0, 1.0), size + point(2.0, 2.0), 4.0)
  fill_with(pen, "rgb(200 225 255 / 0.1)")
  stroke_with(pen, "#cfe2ff", 2.5)
  segment(pen, corner + point(-4.0, -1.0), corner + point(size.x + 4.0, -1.0), "#ffffff", 3.0)
  segment(
    pen,
    corner + size.times(point(0.2, 0.2)),
    corner + size.times(point(0.2, 0.7)),
    "rgb(255 255 255 / 0.35)",
    3.0,
  )
}
