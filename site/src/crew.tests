// How the crew and their cups are painted, once they've been served.
import test_tabs { BrowserTab, TestColor, wait }
import ./helpers { color_in_cabin, open_game, plates, serve_first_breakfast }
import ./rules/serving { Verdict }

with test_tabs

fn is_juice_at(tab: BrowserTab, x: F64, y: F64) -> Bool {
  color = color_in_cabin(tab, x, y)
  color.r > 230 and color.g > 130 and color.b < 110 and color.a == 255
}

// Both cups are 83 units tall and stand at 740, so two thirds of one comes up to 685.
test "each cup is painted as full as its drink" {
  set_time_limit(120s)
  tab = open_game()
  serve_first_breakfast(tab, 6s)
  wait(1s)
  expect plates(tab) == ["Imani 80 of 60 20 over", "Kenji 40 of 60 20 short"]
  expect [640.0, 662.0, 730.0].all(y => is_juice_at(tab, 287.0, y))
  expect [640.0, 681.0, 689.0].map(y => is_juice_at(tab, 817.0, y)) == [false, false, true]
}

// Tells each astronaut's expression by the color and the shape of their mouth.
fn faces(tab: BrowserTab) -> List<Verdict?> {
  tab.resize(1400, 900, pixel_ratio: 2.0)
  wait(50ms)
  crew = plates(tab).size
  List.filled_by(crew, i => {
    // This takes in the mouth and not the eyes, wherever the head has bobbed to.
    middle = (F64(i) + 0.5) * 1060.0 / F64(crew) - 62.0
    var tongue = 0, open = List<Int>(), line = List<(Int, Int)>()
    for x in -10..=10 {
      for y in 675..694 {
        match color_in_cabin(tab, middle + F64(x), F64(y)) {
          TestColor { r: 242, g: 128, b: 143, .. } => tongue += 1
          TestColor { r: 107, g: 31, b: 46, .. } => open.push(x)
          TestColor { r: 42, g: 28, b: 36, .. } => line.push((x, y))
          else => {}
        }
      }
    }

    if tongue > 0 { return Verdict.content }
    if open is [left, .., right] {
      return if right - left > 13 { Verdict.empty } else { :swamped }
    }

    arch = mean_height(line, x => x.abs() >= 5) - mean_height(line, x => x.abs() <= 2)
    if arch > 1.0 { Verdict.short } else if arch > -1.0 { Verdict.a_little_short } else { none }
  })
}

fn mean_height(dots: [(Int, Int)], is_counted: fn(Int) -> Bool) -> F64 {
  heights = dots.filter(((x, _)) => is_counted(x)).map(((_, y)) => y)
  expect not heights.is_empty()
  F64(heights.sum()) / F64(heights.size)
}

test "each face shows how that astronaut fared" {
  set_time_limit(120s)
  (snip_after, imani, kenji) = each(
    (6s, Verdict.swamped, Verdict.short),
    (7s, Verdict.content, Verdict.a_little_short),
    (7.25s, Verdict.content, Verdict.content),
  )
  tab = open_game()
  serve_first_breakfast(tab, snip_after)
  expect faces(tab) == [imani, kenji]
}

test "no face gives the result away, and then someone with nothing looks it" {
  set_time_limit(120s)
  tab = open_game()
  tab.click("Unclipped, 0 of 3 stars")
  wait(5s)
  tab.press("space")
  tab.press("s")
  expect faces(tab) == [none, none, none]
  wait(1s)
  expect plates(tab)
    == ["Imani 83 of 40 43 over", "Priya 37 of 40 3 short", "Kenji 0 of 40 nothing!"]
  expect faces(tab) == [:swamped, :a_little_short, :empty]
}
