// The canvas has to show the cabin as it stands, and a press has to cut what it shows.
import sim { always }
import test_tabs { BrowserTab, TestColor, open_blank_tab, wait }
import ./digits { read_number }
import ./helpers { cabin, color_in_cabin, meter, open_game, plates, portions }
import ./rules/blob { Blob }
import ./rules/geometry { Line, crossings, point }
import ./twins { Twins, is_juice, open_twins }

with test_tabs

// Looks just inside and just outside the edge, wherever the thread isn't in the way.
fn expect_outline(twins: Twins, blob: Blob) {
  outline = blob.outline()
  var looked = 0
  for i in 0..outline.size by 4 {
    if twins.cabin.thread.line().distance_to(outline[i]).abs() < 28.0 { continue }
    outward = (outline[i] - outline[i + 1]).perpendicular().normalize_or_zero() * 2.0
    expect is_juice(twins.color_at(outline[i] - outward))
      and not is_juice(twins.color_at(outline[i] + outward))
    looked += 1
  }

  expect looked >= 8
}

// Walks along the line through the blob, apart from its rim and the number in its middle.
fn expect_seam(twins: Twins, blob: Blob, line: Line) {
  [from, to] = crossings(blob.outline(), line) else panic("the line should cross the edge twice")
  places = List
    .filled_by(41, i => from.mix(to, 0.1 + 0.02 * F64(i)))
    .filter(
      place => (place.x - blob.center.x).abs() > 45.0 or (place.y - blob.center.y).abs() > 24.0
    )
  dots = places.count(place => twins.color_at(place).b > 200)
  shaded = places.count(place => {
    Int(twins.color_at(place + line.normal * 4.0).g) + 6
      < twins.color_at(place - line.normal * 4.0).g
  })

  expect places.size >= 12 and 4 * dots >= places.size and 4 * shaded >= 3 * places.size
}

const dark_ink = TestColor { r: 110, g: 42, b: 0, a: 255 }
const light_ink = TestColor { r: 255, g: 244, b: 220, a: 255 }

// Reading the digits is slow, so this only looks for their ink.
fn expect_number(twins: Twins, blob: Blob) {
  row = List.filled_by(20, i => blob.center + point(2.0 * F64(i - 10), 2.0))
  expect row.any(place => twins.color_at(place) == dark_ink)
}

// The knots are at the ends of the line, 170 units each way.
fn expect_knots(twins: Twins, line: Line) {
  for side in [-170.0, 170.0] {
    color = twins.color_at(line.through + line.normal.perpendicular() * side)
    expect (color.r, color.g, color.b) == (143, 245, 224)
  }
}

fn expect_picture_then_snip(edit twins: Twins) {
  [cut] = twins.cabin.cuts_on_offer() else panic("one blob should be in the loop")
  for blob in twins.cabin.blobs {
    expect_outline(twins, blob)
    expect_number(twins, blob)
  }

  expect_knots(twins, twins.cabin.thread.line())
  expect_seam(twins, cut.blob, twins.cabin.thread.line())
  twins.snip()
}

// The thread lights up when a press would cut, which is also when the meter shows figures. The test
// browser paints again after each step, so only `always` can catch a picture that's a frame old.
test "the picture is never a frame behind the game" {
  set_time_limit(120s)
  tab = open_game()
  wait(1s)
  expect meter(tab).is_empty()
  always(
    () => (color_in_cabin(tab, 517.0, 280.0).r > 200) == not meter(tab).is_empty(),
    () => wait(3s),
  )
  expect not meter(tab).is_empty()
}

test "a press cuts what's painted, while a leaning loop is racing across the juice" {
  set_time_limit(120s)
  var twins = open_twins(2)
  twins.lead_to(point(270.0, 220.0))
  twins.play(3)
  expect_picture_then_snip(edit twins)

  // The loop now leans the other way, and the pieces are still flying apart.
  twins.lead_to(twins.cabin.blobs[0].center + point(-40.0, -20.0))
  twins.play(11)
  expect twins.cabin.thread.angle < -0.5
  expect_picture_then_snip(edit twins)
}

test "a press cuts what's painted, wherever a spinning loop has turned to" {
  set_time_limit(120s)
  var twins = open_twins(4)
  twins.play(each(45, 110))
  twins.lead_to(twins.cabin.blobs[0].center + point(30.0, 30.0))
  twins.play(6)
  expect_picture_then_snip(edit twins)
}

// A number that doesn't fit inside its blob is above it.
fn painted_numbers(twins: Twins) -> List<Text> {
  twins.cabin.blobs.map(blob => {
    (lift, ink) = if blob.drops < 8 { (blob.radius() + 22.0, light_ink) } else { (0.0, dark_ink) }
    read_number(twins.tab, blob.center.x, blob.center.y - lift, ink)
  })
}

test "the number that's painted on each piece is its drops" {
  set_time_limit(360s)
  var twins = open_twins(0)
  twins.play(1)
  expect painted_numbers(twins) == ["120"]
  twins.play(119)
  twins.snip()
  twins.play(12)
  expect twins.cabin.blobs[0].center.x < twins.cabin.blobs[1].center.x
  expect painted_numbers(twins) == ["80", "40"]

  twins.play(8)
  twins.snip()
  twins.play(14)
  expect painted_numbers(twins) == ["76", "4", "40"]
}

// With the test above, this covers all ten digits.
test "the number that's painted on fizzy juice is its drops too" {
  set_time_limit(120s)
  var twins = open_twins(5)
  twins.play(1)
  expect painted_numbers(twins) == ["130"]
  twins.play(93)
  twins.snip()
  twins.play(12)
  expect painted_numbers(twins) == ["59", "71"]
}

// Sofia's cup has its mouth at about (282, 673), and Lars's at (821, 645).
test "portions cross over to the cups that suit them" {
  set_time_limit(120s)
  var twins = open_twins(1)
  twins.play(102)
  twins.snip()
  expect twins.cabin.portions() == [80, 40]
  twins.tab.click("Serve")

  // They have all but arrived. A drop covers about half of a square of this grid, less the number.
  wait(850ms)
  juice_near = List.filled_by(2, cup => {
    mouth = [point(282.0, 673.0), point(821.0, 645.0)][cup]
    List
      .filled_by(100, i => mouth + point(F64(i % 10) - 4.5, F64(i / 10) - 4.5) * 12.0)
      .count(place => is_juice(twins.color_at(place)))
  })

  expect 14 <= juice_near[0] <= 25 and 33 <= juice_near[1] <= 47
  wait(200ms)
  expect plates(twins.tab) == ["Sofia 40 of 40 spot on", "Lars 80 of 80 spot on"]
}

// Counts the painted points of a grid on each side of the clipped loop, which is down the middle
// of the canvas. Only the juice is opaque there, apart from the thin thread.
fn painted_share_on_left(tab: BrowserTab) -> F64 {
  box = tab.bounding_box(cabin)
  unit = box.width / 1060.0
  var left = 0, all = 0
  for i in 0..1200 {
    across = ((F64(i) * 0.618034).floor_mod(1.0) - 0.5) * 320.0
    down = 175.0 + F64(i) * 270.0 / 1200.0
    color = tab.color_at(cabin, box.width / 2.0 + across * unit, down * unit)
    if color.a < 250 or color.r < 100 { continue }
    all += 1
    if across < 0.0 { left += 1 }
  }

  F64(left) / F64(all)
}

test "a cut divides the juice as it was painted at the press" {
  set_time_limit(120s)
  tab = open_game()
  wait(6s)
  seen = painted_share_on_left(tab) * 120.0
  tab.click(cabin)
  left = F64(portions(tab)[0])
  expect left > 70.0 and left.is_near(seen, 1.5)
}

// Looks for the juice where it starts, for empty space below that, and for Imani's helmet.
fn is_scene_in_place(tab: BrowserTab) -> Bool {
  places = [(310.0, 225.0), (310.0, 460.0), (233.0, 662.0)]
  places.map(((x, y)) => color_in_cabin(tab, x, y).a) == [255, 0, 255]
}

// A new canvas is 300 pixels wide already.
test "the picture is whole when it's first painted 300 pixels wide" {
  set_time_limit(120s)
  tab = open_blank_tab()
  tab.resize(316, 640)
  tab.visit("/")
  wait(100ms)
  expect tab.bounding_box(cabin).width == 300.0 and is_scene_in_place(tab)
}

test "the picture is whole in any window that it opens in, and after that's resized" {
  set_time_limit(120s)
  windows = [
    (256, 640, 1.25), (315, 640, 1.0), (390, 800, 3.0), (680, 600, 1.0), (800, 380, 2.0),
    (1920, 1080, 1.0),
  ]
  tab = open_blank_tab()
  for i, (width, height, pixel_ratio) in windows {
    tab.resize(width, height, pixel_ratio: pixel_ratio)
    if i > 0 {
      wait(50ms)
      expect is_scene_in_place(tab)
    }

    tab.visit("/")
    wait(100ms)
    expect is_scene_in_place(tab)
  }
}

test "the juice waits while the tab is hidden" {
  set_time_limit(120s)
  tab = open_game()
  wait(4.4s)
  tab.hide()
  wait(1m)
  tab.show()
  wait(100ms)
  expect meter(tab) == ["99", "21"]
}
