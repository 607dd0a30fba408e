import test_tabs { BrowserTab, TestColor, open_blank_tab, wait }
import ./helpers {
  cabin, color_in_cabin, meter, open_game, plates, portions, serve_first_breakfast,
}
import ./rules/serving { Verdict }

with test_tabs

// Counts the painted points of a grid on each side of the clipped loop, which is down the middle
// of the canvas. Only the juice is opaque there, apart from the thin thread.
fn painted_share_on_left(tab: BrowserTab) -> F64 {
  box = tab.bounding_box(cabin)
  unit = box.width / 1060.0
  var left = 0, all = 0
  for i in 0..1200 {
    across = ((F64(i) * 0.618034).floor_mod(1.0) - 0.5) * 320.0
    down = 175.0 + F64(i) * 270.0 / 1200.0
    color = tab.color_at(cabin, box.width / 2.0 + across * unit, down * unit)
    if color.a < 250 or color.r < 100 { continue }
    all += 1
    if across < 0.0 { left += 1 }
  }

  F64(left) / F64(all)
}

test "a cut divides the juice as it was painted at the press" {
  set_time_limit(120s)
  tab = open_game()
  wait(6s)
  seen = painted_share_on_left(tab) * 120.0
  tab.click(cabin)
  left = F64(portions(tab)[0])
  expect left > 70.0 and left.is_near(seen, 1.5)
}

test "the Snip button cuts as it goes down, and not again as it comes up" {
  set_time_limit(120s)
  tab = open_game()
  wait(6s)
  tab.hover("Snip")
  tab.pointer_down()
  expect tab.name_of(cabin) == "Juice afloat: 80 and 40 drops"
  wait(600ms)
  tab.pointer_up()
  expect tab.is_visible("1 snip left")
  expect tab.is_visible("2 portions for 2 cups. Serve them before they meet!")
}

// Looks for the juice where it starts, for empty space below that, and for Imani's helmet.
fn is_scene_in_place(tab: BrowserTab) -> Bool {
  places = [(310.0, 225.0), (310.0, 460.0), (233.0, 662.0)]
  places.map(((x, y)) => color_in_cabin(tab, x, y).a) == [255, 0, 255]
}

// A new canvas is 300 pixels wide already.
test "the picture is whole when it's first painted 300 pixels wide" {
  set_time_limit(120s)
  tab = open_blank_tab()
  tab.resize(316, 640)
  tab.visit("/")
  wait(100ms)
  expect tab.bounding_box(cabin).width == 300.0 and is_scene_in_place(tab)
}

test "the picture is whole in any window that it opens in, and after that's resized" {
  set_time_limit(120s)
  windows = [
    (256, 640, 1.25), (315, 640, 1.0), (390, 800, 3.0), (680, 600, 1.0), (800, 380, 2.0),
    (1920, 1080, 1.0),
  ]
  tab = open_blank_tab()
  for i, (width, height, pixel_ratio) in windows {
    tab.resize(width, height, pixel_ratio: pixel_ratio)
    if i > 0 {
      wait(50ms)
      expect is_scene_in_place(tab)
    }

    tab.visit("/")
    wait(100ms)
    expect is_scene_in_place(tab)
  }
}

fn is_juice_at(tab: BrowserTab, x: F64, y: F64) -> Bool {
  color = color_in_cabin(tab, x, y)
  color.r > 230 and color.g > 130 and color.b < 110 and color.a == 255
}

// Both cups are 83 units tall and stand at 740, so two thirds of one comes up to 685.
test "each cup is painted as full as its drink" {
  set_time_limit(120s)
  tab = open_game()
  serve_first_breakfast(tab, 6s)
  wait(1s)
  expect plates(tab) == ["Imani 80 of 60 20 over", "Kenji 40 of 60 20 short"]
  expect [640.0, 662.0, 730.0].all(y => is_juice_at(tab, 287.0, y))
  expect [640.0, 681.0, 689.0].map(y => is_juice_at(tab, 817.0, y)) == [false, false, true]
}

// Tells each astronaut's expression by the color and the shape of their mouth.
fn faces(tab: BrowserTab) -> List<Verdict?> {
  tab.resize(1400, 900, pixel_ratio: 2.0)
  wait(50ms)
  crew = plates(tab).size
  List.filled_by(crew, i => {
    // This takes in the mouth and not the eyes, wherever the head has bobbed to.
    middle = (F64(i) + 0.5) * 1060.0 / F64(crew) - 62.0
    var tongue = 0, open = List<Int>(), line = List<(Int, Int)>()
    for x in -10..=10 {
      for y in 675..694 {
        match color_in_cabin(tab, middle + F64(x), F64(y)) {
          TestColor { r: 242, g: 128, b: 143, .. } => tongue += 1
          TestColor { r: 107, g: 31, b: 46, .. } => open.push(x)
          TestColor { r: 42, g: 28, b: 36, .. } => line.push((x, y))
          else => {}
        }
      }
    }

    if tongue > 0 { return Verdict.content }
    if open is [left, .., right] {
      return if right - left > 13 { Verdict.empty } else { :swamped }
    }

    arch = mean_height(line, x => x.abs() >= 5) - mean_height(line, x => x.abs() <= 2)
    if arch > 1.0 { Verdict.short } else if arch > -1.0 { Verdict.a_little_short } else { none }
  })
}

fn mean_height(dots: [(Int, Int)], is_counted: fn(Int) -> Bool) -> F64 {
  heights = dots.filter(((x, _)) => is_counted(x)).map(((_, y)) => y)
  expect not heights.is_empty()
  F64(heights.sum()) / F64(heights.size)
}

test "each face shows how that astronaut fared" {
  set_time_limit(120s)
  (snip_after, imani, kenji) = each(
    (6s, Verdict.swamped, Verdict.short),
    (7s, Verdict.content, Verdict.a_little_short),
    (7.25s, Verdict.content, Verdict.content),
  )
  tab = open_game()
  serve_first_breakfast(tab, snip_after)
  expect faces(tab) == [imani, kenji]
}

test "no face gives the result away, and then someone with nothing looks it" {
  set_time_limit(120s)
  tab = open_game()
  tab.click("Unclipped, 0 of 3 stars")
  wait(5s)
  tab.press("space")
  tab.press("s")
  expect faces(tab) == [none, none, none]
  wait(1s)
  expect plates(tab)
    == ["Imani 83 of 40 43 over", "Priya 37 of 40 3 short", "Kenji 0 of 40 nothing!"]
  expect faces(tab) == [:swamped, :a_little_short, :empty]
}

test "a double click makes one cut, and a right click makes none" {
  set_time_limit(120s)
  tab = open_game()
  wait(5s)
  tab.right_click(cabin)
  expect portions(tab) == [120]
  tab.click(cabin)
  wait(200ms)
  tab.click(cabin)
  expect portions(tab) == [94, 26]
}

test "the juice waits while the tab is hidden" {
  set_time_limit(120s)
  tab = open_game()
  wait(4.4s)
  tab.hide()
  wait(1m)
  tab.show()
  wait(100ms)
  expect meter(tab) == ["99", "21"]
}

test "nothing that someone does at random breaks the page" {
  set_time_limit(240s)
  tab = open_game()
  tab.run_random_steps(30)
  expect tab.is_visible(cabin)
}
