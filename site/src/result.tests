import test_tabs { BrowserTab, css, wait }
import ./gestures { scroll_to_bottom }
import ./helpers {
  Outcome, cabin, cut_for, expect_result_in_cabin, open_game, open_on_phone, result, resume_tour,
  serve_on_tour, title,
}
import ./rules/fixtures { logbook_on }

with test_tabs

test "the longest result fits in the cabin" {
  set_time_limit(120s)
  tab = open_game()
  resume_tour(tab, logbook_on(9))
  serve_on_tour(tab, [29, 23, 34, 30, 9, 9, 8, 8], 0)
  wait(1s)
  expect result(tab)[1..] == [
    "Sofia was shortchanged by 2 drops, Lars by 2, Imani by 1, Kenji by 1, Priya by 1 and Comet by 1.",
    "Priya had seconds: 8 drops.",
    "Total error: 16 drops Left over: 8 drops",
    "1 snip carries over",
  ]
  for (width, height) in [(1366, 650), (390, 800), (360, 700), (800, 380)] {
    tab.resize(width, height)
    expect_result_in_cabin(tab)
  }
}

// The faces are at the bottom of the canvas.
fn expect_outcome_on_screen(tab: BrowserTab, height: Int) {
  for part in [".result", ".result .stars", "#cabin", ".plates"] {
    box = tab.bounding_box(css(part))
    expect (part, box.y.round() >= 0.0, (box.y + box.height).round() <= F64(height))
      == (part, true, true)
  }
}

test "a short phone shows the result, the faces and the plates once the juice lands" {
  set_time_limit(120s)
  (width, height) = each((375, 629), (375, 553), (360, 560), (320, 568))
  tab = open_on_phone(width, height)
  wait(4.4s)
  tab.tap(cabin)
  scroll_to_bottom(tab)
  tab.tap("Serve")
  wait(3s)
  expect_outcome_on_screen(tab, height)
}

test "every outcome lands on an upright phone's screen, wherever the page has been scrolled to" {
  set_time_limit(120s)
  (width, height) = each((320, 553), (480, 553), (390, 720))
  tab = open_on_phone(width, height)
  outcome = each(Outcome.all)
  cut_for(tab, outcome)
  tab.press("s")
  wait(100ms)
  if each(true, false) { scroll_to_bottom(tab) }
  wait(1s)
  expect_outcome_on_screen(tab, height)
  expect tab.is_focused(outcome.onward)
}

test "on a laptop, and on a phone that's on its side, Next is in sight too and Enter presses it" {
  set_time_limit(120s)
  (width, height) = each((1366, 650), (667, 375))
  tab = open_game()
  tab.resize(width, height)
  cut_for(tab, :morning)
  tab.press("s")
  wait(1s)
  expect_outcome_on_screen(tab, height)
  button = tab.bounding_box("Next")
  expect (button.y + button.height).round() <= F64(height)
  tab.press("enter")
  expect title(tab) == "Morning 2"
}
