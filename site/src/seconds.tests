// Second helpings, from the snips that make them to the result and the ledger.
import test_tabs { css, wait }
import ./helpers {
  cabin, expect_result_in_cabin, open_game, plates, portions, result, serve_on_tour, standing,
}
import ./rules/geometry { point }
import ./twins { after_moves, full_house_after, is_juice }

with test_tabs

test "a portion too many is seconds, and counts toward the drink" {
  set_time_limit(120s)
  tab = open_game()
  wait(6s)
  tab.click(cabin)
  wait(1s)
  tab.click(cabin)
  expect portions(tab) == [76, 4, 40] and tab.is_disabled("Snip")
  tab.click("Serve")
  wait(1s)
  expect plates(tab) == ["Imani 76 of 60 16 over", "Kenji 44 of 60 16 short"]
  expect tab.texts(css(".result .figures b")) == ["32 drops"]
}

test "seconds count toward a breakfast's score, and aren't told until they land" {
  set_time_limit(120s)
  tab = after_moves(0, [(500.0, 280.0, 78), (500.0, 280.0, 75)]).tab
  expect portions(tab).sorted() == [12, 48, 60]
  tab.press("s")
  wait(100ms)
  expect not tab.screen().contains("seconds")
  wait(900ms)
  expect plates(tab) == ["Imani 60 of 60 spot on", "Kenji 60 of 60 spot on"]
  expect result(tab) == [
    "A perfect pour!",
    "Nobody was shortchanged.",
    "Kenji had seconds: 12 drops.",
    "Total error: 0 drops",
  ]
  expect tab.is_visible("Your best: 3 stars, 0 drops of error")
}

// Lars's cup has its mouth at about (200, 653).
test "a first portion and its seconds fly to one cup, and land together" {
  set_time_limit(120s)
  var twins = after_moves(3, [(680.0, 340.0, 9), (700.0, 390.0, 22), (580.0, 270.0, 21)])
  twins.play(30)
  expect twins.cabin.portions() == [56, 10, 12, 42]
  expect (twins.cabin.blobs[0].center - twins.cabin.blobs[1].center).length() > 200.0
  twins.tab.resize(1400, 900)
  twins.tab.press("s")

  // Both are halfway there, and still clear of each other. This looks below each number.
  wait(450ms)
  for blob in twins.cabin.blobs[..2] {
    halfway = blob.center.mix(point(200.0, 653.0), 0.5)
    expect is_juice(twins.color_at(halfway + point(0.0, 0.55 * blob.radius())))
  }

  wait(550ms)
  expect plates(twins.tab)
    == ["Lars 66 of 66 spot on", "Comet 12 of 12 spot on", "Sofia 42 of 42 spot on"]
  expect result(twins.tab) == [
    "A perfect pour!",
    "Nobody was shortchanged.",
    "Lars had seconds: 10 drops.",
    "Total error: 0 drops",
  ]
}

test "a full house's result, with seconds, fits a phone" {
  set_time_limit(120s)
  tab = full_house_after(6).tab
  expect portions(tab) == [20, 20, 21, 20, 29, 14, 16]
  tab.press("s")
  wait(1s)
  expect result(tab)[1..] == [
    "Lars was shortchanged by 3 drops and Imani by 1.",
    "Lars had seconds: 16 drops.",
    "Total error: 8 drops",
  ]
  tab.resize(390, 800)
  expect_result_in_cabin(tab)
}

test "seconds save Kenji from a mutiny, and aren't told until they land" {
  set_time_limit(120s)
  tab = open_game()
  tab.click("Tour")
  serve_on_tour(tab, [30, 14, 36, 10], 0)
  wait(100ms)
  expect not tab.screen().contains("seconds")
  wait(900ms)
  expect plates(tab)
    == ["Imani 30 of 30 spot on", "Kenji 24 of 24 spot on", "Sofia 36 of 36 spot on"]
  expect result(tab) == [
    "A perfect pour!", "Nobody was shortchanged.", "Kenji had seconds: 10 drops.",
    "Total error: 0 drops", "1 snip carries over",
  ]
  expect standing(tab) == ["Morning 2 is under way", "Best: 1 morning, 3 stars"]
  tab.press("n")
  expect plates(tab) == ["Imani wants 30", "Kenji wants 24", "Sofia wants 36"]
  expect tab.is_visible("4 snips left")
}

test "seconds that overfill a cup are in the ledger, even after a reload" {
  set_time_limit(120s)
  tab = open_game()
  tab.click("Tour")
  serve_on_tour(tab, [28, 22, 34, 6], 0)
  wait(1s)
  expect plates(tab)
    == ["Imani 34 of 30 4 over", "Kenji 22 of 24 2 short", "Sofia 34 of 36 2 short"]
  expect result(tab)[2..4] == ["Imani had seconds: 6 drops.", "Total error: 8 drops"]
  expect tab.is_visible(css(".result [aria-label='3 of 3 stars']"))
  tab.reload()
  tab.click("Tour")
  expect plates(tab) == ["Imani wants 26 4 ahead", "Kenji wants 26 owed 2", "Sofia wants 38 owed 2"]
  expect portions(tab) == [90] and tab.is_visible("4 snips left")
}

test "the pour and the ledger agree on who has seconds, between two who are equally short" {
  set_time_limit(120s)
  tab = open_game()
  tab.click("Tour")
  serve_on_tour(tab, [30, 22, 38], 0)
  serve_on_tour(tab, [28, 24, 34, 4], 0)
  wait(1s)
  expect plates(tab)
    == ["Imani 28 of 30 2 short", "Kenji 28 of 26 2 over", "Sofia 34 of 34 spot on"]
  expect result(tab)[2..4] == ["Kenji had seconds: 4 drops.", "Total error: 4 drops"]
  expect standing(tab)[1] == "Best: 2 mornings, 6 stars"
  tab.press("n")
  expect tab.texts(css(".plates b")) == ["32", "22", "36", "32"]
}

test "two portions that just fill Sofia's cup are both hers" {
  set_time_limit(120s)
  tab = open_game()
  tab.click("Tour")
  serve_on_tour(tab, [30, 24, 18, 18], 0)
  wait(1s)
  expect result(tab)[..3]
    == ["A perfect pour!", "Nobody was shortchanged.", "Sofia had seconds: 18 drops."]
}

test "the crew don't mutiny when two small portions would make a drink, even after a reload" {
  set_time_limit(120s)
  tab = open_game()
  tab.click("Tour")
  serve_on_tour(tab, [42, 20, 14, 14], 0)
  wait(1s)
  expect plates(tab)
    == ["Imani 28 of 30 2 short", "Kenji 20 of 24 4 short", "Sofia 42 of 36 6 over"]
  expect result(tab)[2..4] == ["Imani had seconds: 14 drops.", "Total error: 12 drops"]
  expect tab.is_visible(css(".result [aria-label='2 of 3 stars']"))
  tab.press("n")
  expect tab.texts(css(".plates b")) == ["32", "28", "30"]
  tab.reload()
  tab.click("Tour")
  expect tab.texts(css(".plates b")) == ["32", "28", "30"]
}
