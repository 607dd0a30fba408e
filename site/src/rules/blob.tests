import ./fixtures { round_blob, upright }
import ./geometry { encloses }

const steady_breeze = Air { breeze: 40.0 }

fn drift(edit blob: Blob, seconds: Int) {
  for _ in 0..seconds * 50 { blob.advance(0.02, steady_breeze) }
}

// A circle's cap that begins half a radius from the center has 19.55% of its area.
test "a round blob is cut as a circle would be" {
  blob = round_blob(200, point(500.0, 280.0))
  (left, right) = blob.split(upright(500.0 + blob.radius() / 2.0)) else panic("it wasn't cut")
  expect (left.drops, right.drops) == (161, 39)
  expect left.center.x < 500.0 and right.center.x > 500.0 + blob.radius() / 2.0
}

test "a cut that would shave off less than half a drop leaves the blob whole" {
  blob = round_blob(120, point(500.0, 280.0))
  expect blob.split(upright(500.0 + blob.radius() - 1.0)) is none
  expect round_blob(1, point(500.0, 280.0)).split(upright(500.0)) is none
}

test "the same cut gives different shares at different points of the wobble" {
  var blob = Blob { ..round_blob(120, point(500.0, 280.0)), wobble: Wobble(0, 1.0) }
  var shares = Set<Int>()
  for _ in 0..40 {
    blob.wobble.advance(0.1, blob.drops, 1.0)
    if blob.split(upright(500.0)) is some((left, _)) { shares.add(left.drops) }
  }

  expect shares.size >= 5
}

test "a cut agrees with counting dots on each side" (variation: u8, offset: i8, turn: u8) {
  set_time_limit(120s)
  expect_cut_to_match_dots(variation, offset, turn)
}

// 5,000 dots miscounted this one by 0.7 of a drop.
test "a cut agrees with counting dots, at an angle that needs many" {
  expect_cut_to_match_dots(2, -10, 65)
}

// This counts the points of a grid inside the outline, and so shares no sums with the cut.
fn expect_cut_to_match_dots(variation: u8, offset: i8, turn: u8) {
  center = point(90.0, 280.0)
  blob = Blob { ..round_blob(120, center), wobble: Wobble(variation, 1.5) }
  normal = heading(F64(turn))
  line = Line { through: center + normal * (F64(offset) / 2.0), normal }
  outline = blob.outline()
  var behind = 0, all = 0
  for i in 0..20_000 {
    // These two steps spread the dots evenly, without rows that a line could run along.
    dot = point((F64(i) * 0.618034).floor_mod(1.0) * 290.0, 90.0 + F64(i) * 380.0 / 20_000.0)
    if not encloses(outline, dot) { continue }
    all += 1
    if line.distance_to(dot) < 0.0 { behind += 1 }
  }

  cut_behind = divide(120, outline, line).behind
  expect F64(cut_behind).is_near(120.0 * F64(behind) / F64(all), 1.0)
}

test "a blob stays between the walls, and its area shows its drops" (size: u8, turn: u8) {
  var blob = round_blob(size % 150 + 1, point(140.0, 140.0), heading(F64(turn)) * 250.0)
  for _ in 0..100 {
    blob.advance(0.05, Air { breeze: 120.0, fizz: 2.0 })
    outline = blob.outline()
    expect outline.all(corner => corner == inside_cabin(corner, 0.0))
    expect (area(outline) / area_per_drop).is_near(F64(blob.drops), 0.4)
  }
}

test "a blob rebounds from each of the four walls" {
  var high = round_blob(30, point(70.0, 70.0), point(-28.0, -28.0))
  var low = round_blob(30, point(930.0, 490.0), point(28.0, 28.0))
  drift(edit high, 4)
  drift(edit low, 4)
  expect high.velocity.x > 0.0 and high.velocity.y > 0.0 and high.center.x > 100.0
  expect low.velocity.x < 0.0 and low.velocity.y < 0.0 and low.center.y < 460.0
}

test "the pieces of a cut come apart without meeting" (variation: u8, offset: i8) {
  blob = Blob { ..round_blob(120, point(500.0, 280.0)), wobble: Wobble(variation, 1.0) }
  (behind, in_front) = blob.split(upright(500.0 + F64(offset) / 2.0)) else return
  var left = behind, right = in_front
  for _ in 0..60 {
    left.advance(0.05, steady_breeze)
    right.advance(0.05, steady_breeze)
    expect not left.meets(right)
  }
}

test "merging keeps the momentum, and starts out long" {
  heavy = round_blob(90, point(400.0, 280.0), point(40.0, 0.0))
  light = round_blob(30, point(540.0, 280.0), point(-40.0, 0.0))
  expect heavy.meets(light) and not heavy.meets(Blob { ..light, center: point(546.0, 280.0) })
  merged = heavy.merged_with(light)
  expect merged.drops == 120
  expect merged.center == point(435.0, 280.0) and merged.velocity == point(20.0, 0.0)
  expect merged.wobble.stretch(0.0) > 1.2
}

test "a blob that's wedged in a corner still shows all of its drops" {
  blob = round_blob(120, point(45.0, 45.0))
  expect (area(blob.outline()) / area_per_drop).is_near(120.0, 0.4)
}

// Counts how often the right-hand edge turns from swelling to shrinking in twenty seconds. The jolt
// of a cut adds ripples of its own, so that's left to fade first.
fn quivers(take blob: Blob) -> Int {
  blob.wobble.advance(30.0, blob.drops, 1.0)
  var count = 0, last_reach = 0.0, was_swelling = false
  for _ in 0..1000 {
    blob.advance(0.02, Air { breeze: 0.0 })
    edge = blob.outline()[0].x - blob.center.x
    if was_swelling and edge < last_reach { count += 1 }
    was_swelling = edge > last_reach
    last_reach = edge
  }

  count
}

test "both pieces of a cut quiver faster than their parent, and the smaller one fastest" {
  whole = Blob { ..round_blob(120, point(500.0, 280.0), point(0.0, 0.0)), wobble: Wobble(0, 1.0) }
  (large, small) = whole.split(upright(530.0)) else panic("it wasn't cut")
  expect large.drops > small.drops
  expect quivers(whole) < quivers(large) < quivers(small)

  // With about a third of the juice, it should be some 1.7 times as fast.
  expect 2 * quivers(small) > 3 * quivers(whole)
}

// The most pointed shape that juice can take, with every wave at its deepest and lined up.
fn needle(drops: Drops, center: Point, pointing: F64) -> Blob {
  wobble = Wobble.resembling(angle => max((angle - pointing).cos() - 0.99, 0.0))
  Blob { ..round_blob(drops, center), wobble }
}

test "lobes that touch meet, however far apart the centers are" {
  left = needle(60, point(300.0, 280.0), 0.0)
  (touching, clear) = (needle(60, point(545.0, 280.0), pi), needle(60, point(560.0, 280.0), pi))
  expect 245.0 > 1.6 * (left.radius() + touching.radius())
  expect left.meets(touching) and touching.meets(left)
  expect not left.meets(clear) and not clear.meets(left)
}

test "a lobe that a corner has squeezed out still meets what it touches" {
  wedged = needle(120, point(43.0, 43.0), 0.0)
  tip = wedged.outline()[0]
  speck = round_blob(1, tip)
  expect (tip - wedged.center).length() > 2.0 * (wedged.radius() + speck.radius())
  expect wedged.meets(speck) and speck.meets(wedged)
}

// Most of these touch a wall or a corner, which is where juice bulges the most.
data Pose { size: u8, x: u8, y: u8, pointing: u8, frames: u8 }

fn posed(pose: Pose) -> Blob {
  var blob = needle(pose.size % 170 + 1, point(0.0, 0.0), F64(pose.pointing))
  blob.center = point(0.4 + F64(pose.x % 20) / 10.0, 0.4 + F64(pose.y % 20) / 10.0) * blob.radius()
  blob.wobble.advance(F64(pose.frames) / 60.0, blob.drops, 2.0)
  blob
}

test "two blobs meet just when their outlines overlap" (first: Pose, second: Pose, corner: u8) {
  blob = posed(first)
  outline = blob.outline()
  tip = outline.max_by(place => (place - blob.center).length().to_int_clamped()) else return
  for touched in [tip, outline[corner % outline.size]] {
    outward = (touched - blob.center).normalize_or_zero()
    var other = posed(second)
    for step in 0..12 {
      other.center =
        inside_cabin(touched + outward * (other.radius() * F64(step) / 6.0), 0.4 * other.radius())
      is_touching = overlap(outline, other.outline())
      expect blob.meets(other) == is_touching and other.meets(blob) == is_touching
    }
  }
}

test "no lobe passes a blob's farthest reach, in any corner" (pose: Pose, corner: (Bool, Bool)) {
  var blob = posed(pose)
  if corner.0 { blob.center.x = cabin_width - blob.center.x }
  if corner.1 { blob.center.y = cabin_height - blob.center.y }
  farthest = blob.farthest_reach()
  expect blob.outline().all(place => (place - blob.center).length() <= farthest)
}

// This is as squeezed as a blob gets without being measured.
test "a needle that's one radius from two walls stays within twice its radius" {
  radius = round_blob(120, point(0.0, 0.0)).radius()
  for turn in 0..48 {
    var blob = needle(120, point(radius, radius), tau * F64(turn) / 48.0)
    for _ in 0..40 {
      expect blob.outline().all(place => (place - blob.center).length() < 2.0 * radius)
      blob.wobble.advance(0.05, 120, 2.0)
    }
  }
}
