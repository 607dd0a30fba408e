// Most of these play the same frames on the page and on a cabin of their own. The pixels have to
// show that cabin, and a press has to cut as it does.
import sim { always }
import test_tabs { BrowserTab, TestColor, css, wait }
import ./digits { read_number }
import ./gestures { WayToSnip, click_here, clicks_and_taps, close_help_over, snip_by }
import ./helpers {
  color_in_cabin, expect_result_in_cabin, meter, open_game, plates, point_in_cabin, portions,
  result,
}
import ./rules/blob { Blob }
import ./rules/breakfast { menu }
import ./rules/cabin { Cabin }
import ./rules/geometry { Line, Point, crossings, point }

with test_tabs

data Twins { tab: BrowserTab, cabin: Cabin }

fn open_twins(position: Int) -> Twins {
  tab = open_game()
  tab.resize(1400, 900)
  wait(100ms)
  tab.click("{menu[position].title}, 0 of 3 stars")
  Twins { tab, cabin: menu[position].set_out() }
}

fn Twins.play(edit self, frames: Int) {
  wait(50ms * frames)
  for _ in 0..frames { _ = @cabin.advance(0.05) }
}

fn Twins.lead_to(edit self, place: Point) {
  point_in_cabin(@tab, place.x, place.y)
  @cabin.lead_loop_to(place)
}

fn Twins.snip(edit self) {
  before = @cabin.blobs.size
  @tab.press("space")
  @cabin.snip()
  expect @cabin.blobs.size > before and portions(@tab) == @cabin.portions().map(drops => Int(drops))
}

fn Twins.color_at(self, place: Point) -> TestColor { color_in_cabin(@tab, place.x, place.y) }

fn is_juice(color: TestColor) -> Bool { color.a == 255 and color.r > 220 and color.b < 160 }

// Looks just inside and just outside the edge, wherever the thread isn't in the way.
fn Twins.expect_outline(self, blob: Blob) {
  outline = blob.outline()
  var looked = 0
  for i in 0..outline.size by 4 {
    if @cabin.thread.line().distance_to(outline[i]).abs() < 28.0 { continue }
    outward = (outline[i] - outline[i + 1]).perpendicular().normalize_or_zero() * 2.0
    expect is_juice(@color_at(outline[i] - outward))
      and not is_juice(@color_at(outline[i] + outward))
    looked += 1
  }

  expect looked >= 8
}

// Walks along the line through the blob, apart from its rim and the number in its middle.
fn Twins.expect_seam(self, blob: Blob, line: Line) {
  [from, to] = crossings(blob.outline(), line) else panic("the line should cross the edge twice")
  places = List
    .filled_by(41, i => from.mix(to, 0.1 + 0.02 * F64(i)))
    .filter(
      place => (place.x - blob.center.x).abs() > 45.0 or (place.y - blob.center.y).abs() > 24.0
    )
  dots = places.count(place => @color_at(place).b > 200)
  shaded = places.count(place => {
    Int(@color_at(place + line.normal * 4.0).g) + 6 < @color_at(place - line.normal * 4.0).g
  })

  expect places.size >= 12 and 4 * dots >= places.size and 4 * shaded >= 3 * places.size
}

const dark_ink = TestColor { r: 110, g: 42, b: 0, a: 255 }
const light_ink = TestColor { r: 255, g: 244, b: 220, a: 255 }

// Reading the digits is slow, so this only looks for their ink.
fn Twins.expect_number(self, blob: Blob) {
  row = List.filled_by(20, i => blob.center + point(2.0 * F64(i - 10), 2.0))
  expect row.any(place => @color_at(place) == dark_ink)
}

// The knots are at the ends of the line, 170 units each way.
fn Twins.expect_knots(self, line: Line) {
  for side in [-170.0, 170.0] {
    color = @color_at(line.through + line.normal.perpendicular() * side)
    expect (color.r, color.g, color.b) == (143, 245, 224)
  }
}

fn Twins.expect_picture_then_snip(edit self) {
  [cut] = @cabin.cuts_on_offer() else panic("one blob should be in the loop")
  for blob in @cabin.blobs {
    @expect_outline(blob)
    @expect_number(blob)
  }

  @expect_knots(@cabin.thread.line())
  @expect_seam(cut.blob, @cabin.thread.line())
  @snip()
}

// The thread lights up when a press would cut, which is also when the meter shows figures. The test
// browser paints again after each step, so only `always` can catch a picture that's a frame old.
test "the picture is never a frame behind the game" {
  set_time_limit(120s)
  tab = open_game()
  wait(1s)
  expect meter(tab).is_empty()
  always(
    () => (color_in_cabin(tab, 517.0, 280.0).r > 200) == not meter(tab).is_empty(),
    () => wait(3s),
  )
  expect not meter(tab).is_empty()
}

test "a press cuts what's painted, while a leaning loop is racing across the juice" {
  set_time_limit(120s)
  var twins = open_twins(2)
  twins.lead_to(point(270.0, 220.0))
  twins.play(3)
  twins.expect_picture_then_snip()

  // The loop now leans the other way, and the pieces are still flying apart.
  twins.lead_to(twins.cabin.blobs[0].center + point(-40.0, -20.0))
  twins.play(11)
  expect twins.cabin.thread.angle < -0.5
  twins.expect_picture_then_snip()
}

test "a press cuts what's painted, wherever a spinning loop has turned to" {
  set_time_limit(120s)
  var twins = open_twins(4)
  twins.play(each(45, 110))
  twins.lead_to(twins.cabin.blobs[0].center + point(30.0, 30.0))
  twins.play(6)
  twins.expect_picture_then_snip()
}

// A number that doesn't fit inside its blob is above it.
fn Twins.painted_numbers(self) -> List<Text> {
  @cabin.blobs.map(blob => {
    (lift, ink) = if blob.drops < 8 { (blob.radius() + 22.0, light_ink) } else { (0.0, dark_ink) }
    read_number(@tab, blob.center.x, blob.center.y - lift, ink)
  })
}

test "the number that's painted on each piece is its drops" {
  set_time_limit(360s)
  var twins = open_twins(0)
  twins.play(1)
  expect twins.painted_numbers() == ["120"]
  twins.play(119)
  twins.snip()
  twins.play(12)
  expect twins.cabin.blobs[0].center.x < twins.cabin.blobs[1].center.x
  expect twins.painted_numbers() == ["80", "40"]

  twins.play(8)
  twins.snip()
  twins.play(14)
  expect twins.painted_numbers() == ["76", "4", "40"]
}

// With the test above, this covers all ten digits.
test "the number that's painted on fizzy juice is its drops too" {
  set_time_limit(120s)
  var twins = open_twins(5)
  twins.play(1)
  expect twins.painted_numbers() == ["130"]
  twins.play(93)
  twins.snip()
  twins.play(12)
  expect twins.painted_numbers() == ["59", "71"]
}

test "every kind of press makes one cut, of the juice as it was when the press began" {
  set_time_limit(240s)
  (position, frames) = each((1, 100), (6, 50))
  var twins = open_twins(position)
  twins.tab.resize(800, 520)  // No pixels are read, and a small window is quicker.
  for way in WayToSnip.all {
    twins.play(frames)
    twins.cabin.snip()
    expect twins.cabin.blobs.size == 2
    snip_by(twins.tab, way, time: 250ms)
    expect (way, portions(twins.tab)) == (way, twins.cabin.portions().map(drops => Int(drops)))
    expect twins.tab.count(css(".snips .spent")) == 1
    twins.tab.press("r")
    twins.cabin = menu[position].set_out()
  }
}

// Every way that there is to close the help.
type Exit = click_button | tap_button | click_outside | tap_outside | enter | escape

fn open_and_close_help(tab: BrowserTab, exit: Exit) {
  tab.click("How to play")
  match exit {
    :click_button => tab.click("Back to breakfast")
    :tap_button => tab.tap("Back to breakfast")
    :click_outside => {
      tab.point_at(css("dialog"), -10.0, 100.0)
      click_here(tab)
    }
    :tap_outside => {
      tab.finger_down(css("dialog"), -10.0, 100.0)
      tab.finger_up()
    }
    :enter => tab.press_in("Back to breakfast", "enter")
    :escape => tab.press("escape")
  }

  expect tab.count(css("dialog")) == 0
}

// The juice is in the loop from these frames on, at a clipped loop and at a loose one.
fn open_with_juice_in_loop(is_clipped: Bool) -> BrowserTab {
  var twins = open_twins(if is_clipped { 1 } else { 6 })
  twins.tab.resize(800, 520)
  twins.play(if is_clipped { 100 } else { 50 })
  twins.tab
}

test "for half a second after a click or a tap closes the help, no click or tap snips" {
  set_time_limit(120s)
  tab = open_with_juice_in_loop(each(true, false))
  open_and_close_help(tab, each(Exit.click_button, :tap_button, :click_outside, :tap_outside))
  for pause in [450ms, 100ms] {
    for way in clicks_and_taps {
      snip_by(tab, way)
      expect (way, portions(tab).size) == (way, 1)
    }

    wait(pause)
  }

  // None of those shut the loop, or this would find it still opening.
  snip_by(tab, :finger)
  expect portions(tab).size == 2
}

test "a tap that begins just after the help closes doesn't snip when it lifts later" {
  set_time_limit(120s)
  tab = open_with_juice_in_loop(false)
  open_and_close_help(tab, :tap_button)
  wait(400ms)
  snip_by(tab, :finger, time: 200ms)
  expect portions(tab).size == 1
}

test "a key snips as soon as the help closes, and so does a click if a key closed it" {
  set_time_limit(120s)
  (exit, way) = each(
    (Exit.click_button, WayToSnip.space),
    (:click_outside, :space_on_button),
    (:tap_button, :enter_on_button),
    (:enter, :mouse),
    (:escape, :finger),
  )
  tab = open_with_juice_in_loop(false)
  open_and_close_help(tab, exit)
  snip_by(tab, way)
  expect portions(tab).size == 2
}

// Sofia's cup has its mouth at about (282, 673), and Lars's at (821, 645).
test "portions cross over to the cups that suit them" {
  set_time_limit(120s)
  var twins = open_twins(1)
  twins.play(102)
  twins.snip()
  expect twins.cabin.portions() == [80, 40]
  twins.tab.click("Serve")

  // They have all but arrived. A drop covers about half of a square of this grid, less the number.
  wait(850ms)
  juice_near = List.filled_by(2, cup => {
    mouth = [point(282.0, 673.0), point(821.0, 645.0)][cup]
    List
      .filled_by(100, i => mouth + point(F64(i % 10) - 4.5, F64(i / 10) - 4.5) * 12.0)
      .count(place => is_juice(twins.color_at(place)))
  })

  expect 14 <= juice_near[0] <= 25 and 33 <= juice_near[1] <= 47
  wait(200ms)
  expect plates(twins.tab) == ["Sofia 40 of 40 spot on", "Lars 80 of 80 spot on"]
}

// Leads the loop after the biggest blob, and snips as soon as that's the only one in it.
fn Twins.halve_biggest(edit self) {
  for _ in 0..100 {
    biggest = @cabin.blobs.max_by(blob => blob.drops) else panic("there's always juice")
    drops = biggest.drops
    @lead_to(biggest.center + biggest.velocity * 0.3)
    @play(6)
    if @cabin.cuts_on_offer() is [cut] and cut.blob.drops == drops { return @snip() }
  }

  panic("the biggest blob was never alone in the loop")
}

fn full_house_after(snips: Int) -> Twins {
  var twins = open_twins(7)
  twins.tab.resize(800, 520)
  for _ in 0..snips { twins.halve_biggest() }
  twins
}

test "a press still cuts with six portions afloat, and on the last snip" {
  set_time_limit(120s)
  var twins = full_house_after(5)
  expect portions(twins.tab).size == 6 and twins.tab.is_visible("2 snips left")
  twins.halve_biggest()
  expect portions(twins.tab).size == 7 and twins.tab.is_visible("1 snip left")
  twins.halve_biggest()
  expect portions(twins.tab).size == 8 and twins.tab.is_visible("0 snips left")
}

test "a full house's result, with seconds, fits a phone and outlasts a double click over Next" {
  set_time_limit(120s)
  tab = full_house_after(6).tab
  expect portions(tab) == [20, 20, 21, 20, 29, 14, 16]
  tab.press("s")
  wait(1s)
  expect result(tab)[1..] == [
    "Lars was shortchanged by 3 drops and Imani by 1.",
    "Lars had seconds: 16 drops.",
    "Total error: 8 drops",
  ]
  tab.resize(390, 800)
  expect_result_in_cabin(tab)

  tab.resize(1366, 768)
  close_help_over(tab, "Next")
  click_here(tab)
  expect tab.is_visible("Lars had seconds: 16 drops.")
}

// Each move leads the loop to a place, and snips after that many frames.
fn after_moves(position: Int, moves: [(F64, F64, Int)]) -> Twins {
  var twins = open_twins(position)
  twins.tab.resize(800, 520)
  for (x, y, frames) in moves {
    twins.lead_to(point(x, y))
    twins.play(frames)
    twins.snip()
  }

  twins
}

test "seconds count toward a breakfast's score, and aren't told until they land" {
  set_time_limit(120s)
  tab = after_moves(0, [(500.0, 280.0, 78), (500.0, 280.0, 75)]).tab
  expect portions(tab).sorted() == [12, 48, 60]
  tab.press("s")
  wait(100ms)
  expect not tab.screen().contains("seconds")
  wait(900ms)
  expect plates(tab) == ["Imani 60 of 60 spot on", "Kenji 60 of 60 spot on"]
  expect result(tab) == [
    "A perfect pour!",
    "Nobody was shortchanged.",
    "Kenji had seconds: 12 drops.",
    "Total error: 0 drops",
  ]
  expect tab.is_visible("Your best: 3 stars, 0 drops of error")
}

// Lars's cup has its mouth at about (200, 653).
test "a first portion and its seconds fly to one cup, and land together" {
  set_time_limit(120s)
  var twins = after_moves(3, [(680.0, 340.0, 9), (700.0, 390.0, 22), (580.0, 270.0, 21)])
  twins.play(30)
  expect twins.cabin.portions() == [56, 10, 12, 42]
  expect (twins.cabin.blobs[0].center - twins.cabin.blobs[1].center).length() > 200.0
  twins.tab.resize(1400, 900)
  twins.tab.press("s")

  // Both are halfway there, and still clear of each other. This looks below each number.
  wait(450ms)
  for blob in twins.cabin.blobs[..2] {
    halfway = blob.center.mix(point(200.0, 653.0), 0.5)
    expect is_juice(twins.color_at(halfway + point(0.0, 0.55 * blob.radius())))
  }

  wait(550ms)
  expect plates(twins.tab)
    == ["Lars 66 of 66 spot on", "Comet 12 of 12 spot on", "Sofia 42 of 42 spot on"]
  expect result(twins.tab) == [
    "A perfect pour!",
    "Nobody was shortchanged.",
    "Lars had seconds: 10 drops.",
    "Total error: 0 drops",
  ]
}
