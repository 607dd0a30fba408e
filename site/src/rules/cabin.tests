import math { tau }
import ./blob { cabin_height, cabin_width }
import ./fixtures { round_blob }
import ./geometry { heading, overlap, point }
import ./thread { Rigging }
import ./wobble { Wobble }

const middle = point(500.0, 280.0)

fn cabin_with(center: Point, snips: Size, rigging: Rigging = :clipped) -> Cabin {
  Cabin(round_blob(120, center), Loop(rigging, middle), snips, Air { breeze: 40.0 })
}

fn pass(edit cabin: Cabin, seconds: F64) {
  for _ in 0..(seconds * 20.0).round().to_int_clamped() { _ = cabin.advance(0.05) }
}

test "a snip through the middle makes two halves, and is spent" {
  var cabin = cabin_with(middle, 2)
  cabin.snip()
  expect cabin.portions() == [60, 60] and cabin.snips_left == 1
}

test "a snip at empty air is free, but the loop has to open again" {
  var cabin = cabin_with(point(200.0, 280.0), 2)
  cabin.snip()
  expect cabin.portions() == [120] and cabin.snips_left == 2 and not cabin.can_snip()
  pass(edit cabin, 0.45)
  expect not cabin.can_snip()
  pass(edit cabin, 0.1)
  expect cabin.can_snip()
}

test "a blob that sticks out past the end of the loop isn't cut" {
  var inside = cabin_with(point(500.0, 340.0), 1), outside = cabin_with(point(500.0, 350.0), 1)
  inside.snip()
  outside.snip()
  expect inside.portions() == [60, 60] and outside.portions() == [120]
}

test "one snip cuts every blob that's in the loop" {
  blobs = [
    round_blob(20, point(500.0, 180.0)), round_blob(70, point(800.0, 280.0)),
    round_blob(30, point(500.0, 380.0)),
  ]
  var cabin = Cabin { ..cabin_with(middle, 1), blobs }
  cabin.snip()
  expect cabin.portions() == [10, 10, 70, 15, 15] and cabin.snips_left == 0
}

test "two halves rebound, meet and merge, and can't be cut once the snips are gone" {
  var cabin = cabin_with(middle, 1)
  cabin.snip()
  pass(edit cabin, 6.0)
  expect cabin.portions() == [60, 60]
  pass(edit cabin, 8.0)
  expect cabin.portions() == [120]
  expect not cabin.can_snip() and cabin.cuts_on_offer().is_empty()
}

// The middle one touches only the first, but what those two make reaches the third.
test "blobs that touch merge in one step, and a bystander keeps its drops" {
  blobs = [
    round_blob(40, point(200.0, 280.0)), round_blob(7, point(800.0, 100.0)),
    round_blob(50, point(320.0, 280.0)), round_blob(23, point(420.0, 280.0)),
  ]
  var cabin = Cabin { ..cabin_with(middle, 1), blobs }
  merges = cabin.advance(0.01)
  expect merges.map(merge => (merge.first.drops, merge.second.drops)) == [(40, 50), (90, 23)]
  expect cabin.portions() == [113, 7]
}

// Puts every blob back in one place before each frame, and returns when they first merge.
fn seconds_until_merge(take cabin: Cabin, frame: F64, place: Point) -> F64 {
  for frames in 1..1000 {
    for edit blob in cabin.blobs { blob.center = place }
    if not cabin.advance(frame).is_empty() { return F64(frames) * frame }
  }

  panic("they never merged")
}

test "the pieces of a cut can't merge for 1.2 seconds, and then can, at any wall or frame rate" {
  frame = 1.0 / F64(each(20, 60, 144))
  place = point(each(40.0, 500.0, 960.0), each(40.0, 280.0, 520.0))
  var cabin = cabin_with(middle, 1)
  cabin.snip()
  expect 1.1999 < seconds_until_merge(cabin, frame, place) < 1.2001 + frame
}

test "a fresh piece merges at once with anything but its twin" {
  blobs = [round_blob(40, point(500.0, 180.0)), round_blob(80, point(500.0, 360.0))]
  var cabin = Cabin { ..cabin_with(middle, 1), blobs }
  cabin.snip()
  pieces = cabin.blobs.map(blob => Blob { ..blob, center: middle })
  others = pieces[1..] + [round_blob(5, middle)]
  expect others.map(other => pieces[0].meets(other)) == [false, true, true, true]
}

test "a piece that merges with a neighbor doesn't take its twin along" {
  blobs = [round_blob(90, middle), round_blob(30, point(645.0, 280.0))]
  var cabin = Cabin { ..cabin_with(middle, 1), blobs }
  cabin.snip()
  expect cabin.portions() == [45, 45, 30]
  pass(edit cabin, 1.1)
  expect cabin.portions() == [45, 75]
}

data Neighbor { size: u8, turn: u8, gap: u8 }

test "no blob has both sides of a cut for 1.2 seconds" (near: Neighbor, offset: i8, again: Bool) {
  juice = round_blob(90, middle + point(F64(offset) / 2.0, 0.0))
  var neighbor = round_blob(near.size % 60 + 1, middle)
  distance = juice.radius() + neighbor.radius() + F64(near.gap % 8)
  neighbor.center = juice.center + heading(F64(near.turn)) * distance
  total_drops = juice.drops + neighbor.drops
  var cabin = Cabin { ..cabin_with(middle, 2), blobs: [juice, neighbor], total_drops }
  cuts = cabin.cuts_on_offer()
  cabin.snip()
  for _ in 0..23 {
    _ = cabin.advance(0.05)
    if again { cabin.snip() }

    // Whichever blob is largest, it has to be without one side of each cut.
    for cut in cuts {
      smaller = min(cut.shares.behind, cut.shares.in_front)
      expect cabin.portions().all(drops => drops + smaller <= total_drops)
    }
  }
}

// Where a blob is between two opposite walls. One that's near a wall may be squashed into it.
type Spot = near_first(u8) | near_second(u8) | between(u8)

fn Spot.along(self, length: F64, radius: F64) -> F64 {
  match self {
    :near_first(n) => radius * (0.4 + F64(n % 16) / 10.0)
    :near_second(n) => length - radius * (0.4 + F64(n % 16) / 10.0)
    :between(n) => radius + (length - 2.0 * radius) * F64(n) / 255.0
  }
}

data LoneCut {
  size: u8,
  x: Spot,
  y: Spot,
  course: u8,
  is_flying: Bool,
  breeze: u8,
  fizz: u8,
  variation: u8,
  turn: u8,
  offset: i8,
}

// This has from 20 to 170 drops, in any air that a breakfast has, with the loop at any angle.
fn LoneCut.cabin(self) -> Cabin {
  air = Air { breeze: 58.0 - F64(@breeze % 35), fizz: 2.0 - F64(@fizz % 11) / 10.0 }
  var juice = round_blob(Drops(170 - @size % 151), middle)
  juice.center =
    point(@x.along(cabin_width, juice.radius()), @y.along(cabin_height, juice.radius()))
  juice.velocity = heading(F64(@course)) * (if @is_flying { 130.0 } else { air.breeze })
  juice.wobble = Wobble(@variation, air.fizz)
  off_center = heading(F64(@turn)) * (juice.radius() * F64(@offset) / 200.0)
  Cabin(juice, loop_facing(F64(@turn), juice.center + off_center), 1, air)
}

test "a lone blob's pieces glide clear by 1.2 seconds, and stay clear until 2" (
  cuts: [LoneCut; 4],
) {
  set_time_limit(120s)
  for cut in cuts {
    for frame_rate in [20, 60] { expect_to_glide_clear(cut.cabin(), frame_rate) }
  }
}

fn wobbling(drops: Drops, variation: Int, seconds: F64, air: Air) -> Blob {
  var wobble = Wobble(variation, air.fizz)
  wobble.advance(seconds, drops, air.fizz)
  Blob { ..round_blob(drops, middle), wobble }
}

// This cut and the next were among the hardest of 200,000 random ones.
test "a small piece that's trapped against the wall comes clear" {
  air = Air { breeze: 38.3, fizz: 1.6 }
  (center, velocity) = (point(231.2, 108.2), point(-127.6, -25.1))
  juice = Blob { ..wobbling(144, 61, 23.995, air), center, velocity }
  expect_to_glide_clear(Cabin(juice, loop_facing(-2.253, point(176.1, 40.3)), 1, air), 20)
}

test "a piece at the wall stays clear of a fizzy lobe that swings out at it" {
  air = Air { breeze: 38.0, fizz: 2.0 }
  (center, velocity) = (point(102.7, 142.8), point(74.4, -106.6))
  juice = Blob { ..wobbling(149, 190, 13.795, air), center, velocity }
  expect_to_glide_clear(Cabin(juice, loop_facing(-0.65, point(109.4, 137.7)), 1, air), 20)
}

test "a piece that's already flying out of a corner doesn't jump" {
  cut = LoneCut {
    size: 0,
    x: :near_second(4),
    y: :near_second(0),
    course: 0,
    is_flying: true,
    breeze: 0,
    fizz: 0,
    variation: 5,
    turn: 1,
    offset: 0,
  }

  expect_to_glide_clear(cut.cabin(), each(20, 60))
}

fn loop_facing(angle: F64, center: Point) -> Loop {
  var thread = Loop(:spinning, center)
  thread.advance((angle + tau) / 0.45)
  thread
}

fn expect_to_glide_clear(take cabin: Cabin, frame_rate: Int) {
  cabin.snip()
  if cabin.portions() is not [(10..), (10..)] { return }
  for frame in 1..=2 * frame_rate {
    before = copy cabin.blobs
    expect cabin.advance(1.0 / F64(frame_rate)).is_empty()

    // A cut's own push can send a small piece off at 300 units a second.
    for i, blob in cabin.blobs {
      expect (blob.center - before[i].center).length() * F64(frame_rate) < 400.0
    }

    if 10 * frame >= 12 * frame_rate {
      expect not overlap(cabin.blobs[0].outline(), cabin.blobs[1].outline())
    }
  }
}

test "in open space, each piece of a cut drifts just as it would alone" (
  variation: u8,
  offset: i8,
) {
  juice = Blob {
    ..round_blob(120, middle + point(F64(offset) / 2.0, 0.0)),
    wobble: Wobble(variation, 1.0),
  }

  var cabin = Cabin { ..cabin_with(middle, 1, rigging: :loose), blobs: [juice] }
  cabin.snip()
  var alone = copy cabin.blobs
  pass(edit cabin, 2.5)
  for edit blob in alone {
    for _ in 0..50 { blob.advance(0.05, cabin.air) }
  }

  expect cabin.blobs == alone
}

test "only a loop that isn't clipped can be led, and never out of the cabin" {
  var clipped = cabin_with(middle, 1), loose = cabin_with(middle, 1, rigging: :loose)
  clipped.lead_loop_to(point(2000.0, 100.0))
  loose.lead_loop_to(point(2000.0, 100.0))
  expect loose.thread.center == middle
  pass(edit clipped, 2.0)
  pass(edit loose, 2.0)
  expect clipped.thread.center == middle
  expect (loose.thread.center - point(1000.0, 100.0)).length() < 0.1
}

type Move = snip | chase(blob: u8, offset: i8) | wait(frames: u8)

test "however it's played, a snip makes the cuts that were on offer" (moves: List<Move>) {
  var cabin = cabin_with(middle, 6, rigging: :spinning)
  for move in moves {
    match move {
      :snip => {
        (offered, before) = (cabin.cuts_on_offer(), cabin.portions())
        cabin.snip()
        shares = offered.flat_map(cut => [cut.shares.behind, cut.shares.in_front])
        wholes = offered.map(cut => Size(cut.blob.drops))
        expect (cabin.portions() + wholes).sorted() == (before + shares).sorted()
      }
      :chase(index, offset) => {
        target = cabin.blobs[index % cabin.blobs.size].center
        cabin.lead_loop_to(target + point(F64(offset) / 2.0, 0.0))
        pass(edit cabin, 0.55)
      }
      :wait(frames) => pass(edit cabin, F64(frames % 40) / 20.0)
    }

    expect cabin.blobs.all(blob => blob.outline().all(corner => corner.is_finite()))
  }
}

test "a loose loop leans the other way after each snap" {
  var cabin = cabin_with(point(150.0, 280.0), 1, rigging: :loose)
  lean = cabin.thread.angle
  cabin.snip()
  pass(edit cabin, 1.0)
  expect lean > 0.5 and cabin.thread.angle.is_near(-lean, 0.01)
}
