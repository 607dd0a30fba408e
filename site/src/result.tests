import test_tabs { BrowserTab, css, wait }
import ./gestures { scroll_to_bottom }
import ./helpers {
  Outcome, cabin, cut_for, expect_result_in_cabin, open_game, open_on_phone, plates, portions,
  result, resume_tour, serve_on_tour, standing, title,
}
import ./rules/fixtures { logbook_on }

with test_tabs

test "seconds save Kenji from a mutiny, and aren't told until they land" {
  set_time_limit(120s)
  tab = open_game()
  tab.click("Tour")
  serve_on_tour(tab, [30, 14, 36, 10], 0)
  wait(100ms)
  expect not tab.screen().contains("seconds")
  wait(900ms)
  expect plates(tab)
    == ["Imani 30 of 30 spot on", "Kenji 24 of 24 spot on", "Sofia 36 of 36 spot on"]
  expect result(tab) == [
    "A perfect pour!", "Nobody was shortchanged.", "Kenji had seconds: 10 drops.",
    "Total error: 0 drops", "1 snip carries over",
  ]
  expect standing(tab) == ["Morning 2 is under way", "Best: 1 morning, 3 stars"]
  tab.press("n")
  expect plates(tab) == ["Imani wants 30", "Kenji wants 24", "Sofia wants 36"]
  expect tab.is_visible("4 snips left")
}

test "seconds that overfill a cup are in the ledger, even after a reload" {
  set_time_limit(120s)
  tab = open_game()
  tab.click("Tour")
  serve_on_tour(tab, [28, 22, 34, 6], 0)
  wait(1s)
  expect plates(tab)
    == ["Imani 34 of 30 4 over", "Kenji 22 of 24 2 short", "Sofia 34 of 36 2 short"]
  expect result(tab)[2..4] == ["Imani had seconds: 6 drops.", "Total error: 8 drops"]
  expect tab.is_visible(css(".result [aria-label='3 of 3 stars']"))
  tab.reload()
  tab.click("Tour")
  expect plates(tab) == ["Imani wants 26 4 ahead", "Kenji wants 26 owed 2", "Sofia wants 38 owed 2"]
  expect portions(tab) == [90] and tab.is_visible("4 snips left")
}

test "the pour and the ledger agree on who has seconds, between two who are equally short" {
  set_time_limit(120s)
  tab = open_game()
  tab.click("Tour")
  serve_on_tour(tab, [30, 22, 38], 0)
  serve_on_tour(tab, [28, 24, 34, 4], 0)
  wait(1s)
  expect plates(tab)
    == ["Imani 28 of 30 2 short", "Kenji 28 of 26 2 over", "Sofia 34 of 34 spot on"]
  expect result(tab)[2..4] == ["Kenji had seconds: 4 drops.", "Total error: 4 drops"]
  expect standing(tab)[1] == "Best: 2 mornings, 6 stars"
  tab.press("n")
  expect tab.texts(css(".plates b")) == ["32", "22", "36", "32"]
}

test "two portions that just fill Sofia's cup are both hers" {
  set_time_limit(120s)
  tab = open_game()
  tab.click("Tour")
  serve_on_tour(tab, [30, 24, 18, 18], 0)
  wait(1s)
  expect result(tab)[..3]
    == ["A perfect pour!", "Nobody was shortchanged.", "Sofia had seconds: 18 drops."]
}

test "the crew don't mutiny when two small portions would make a drink, even after a reload" {
  set_time_limit(120s)
  tab = open_game()
  tab.click("Tour")
  serve_on_tour(tab, [42, 20, 14, 14], 0)
  wait(1s)
  expect plates(tab)
    == ["Imani 28 of 30 2 short", "Kenji 20 of 24 4 short", "Sofia 42 of 36 6 over"]
  expect result(tab)[2..4] == ["Imani had seconds: 14 drops.", "Total error: 12 drops"]
  expect tab.is_visible(css(".result [aria-label='2 of 3 stars']"))
  tab.press("n")
  expect tab.texts(css(".plates b")) == ["32", "28", "30"]
  tab.reload()
  tab.click("Tour")
  expect tab.texts(css(".plates b")) == ["32", "28", "30"]
}

test "the longest result fits in the cabin" {
  set_time_limit(120s)
  tab = open_game()
  resume_tour(tab, logbook_on(9))
  serve_on_tour(tab, [29, 23, 34, 30, 9, 9, 8, 8], 0)
  wait(1s)
  expect result(tab)[1..] == [
    "Sofia was shortchanged by 2 drops, Lars by 2, Imani by 1, Kenji by 1, Priya by 1 and Comet by 1.",
    "Priya had seconds: 8 drops.",
    "Total error: 16 drops Left over: 8 drops",
    "1 snip carries over",
  ]
  for (width, height) in [(1366, 650), (390, 800), (360, 700), (800, 380)] {
    tab.resize(width, height)
    expect_result_in_cabin(tab)
  }
}

// The faces are at the bottom of the canvas.
fn expect_outcome_on_screen(tab: BrowserTab, height: Int) {
  for part in [".result", ".result .stars", "#cabin", ".plates"] {
    box = tab.bounding_box(css(part))
    expect (part, box.y.round() >= 0.0, (box.y + box.height).round() <= F64(height))
      == (part, true, true)
  }
}

test "a short phone shows the result, the faces and the plates once the juice lands" {
  set_time_limit(120s)
  (width, height) = each((375, 629), (375, 553), (360, 560), (320, 568))
  tab = open_on_phone(width, height)
  wait(4.4s)
  tab.tap(cabin)
  scroll_to_bottom(tab)
  tab.tap("Serve")
  wait(3s)
  expect_outcome_on_screen(tab, height)
}

test "every outcome lands on an upright phone's screen, wherever the page has been scrolled to" {
  set_time_limit(120s)
  (width, height) = each((320, 553), (480, 553), (390, 720))
  tab = open_on_phone(width, height)
  outcome = each(Outcome.all)
  cut_for(tab, outcome)
  tab.press("s")
  wait(100ms)
  if each(true, false) { scroll_to_bottom(tab) }
  wait(1s)
  expect_outcome_on_screen(tab, height)
  expect tab.is_focused(outcome.onward)
}

test "on a laptop, and on a phone that's on its side, Next is in sight too and Enter presses it" {
  set_time_limit(120s)
  (width, height) = each((1366, 650), (667, 375))
  tab = open_game()
  tab.resize(width, height)
  cut_for(tab, :morning)
  tab.press("s")
  wait(1s)
  expect_outcome_on_screen(tab, height)
  button = tab.bounding_box("Next")
  expect (button.y + button.height).round() <= F64(height)
  tab.press("enter")
  expect title(tab) == "Morning 2"
}
