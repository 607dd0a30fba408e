import ./breakfast { menu, mystery }

test "the best score is the one with the most stars, and then the least error" {
  var scores = Scores()
  for (stars, error) in [(1, 12), (2, 20), (2, 16), (2, 18), (1, 2)] {
    scores.record("halves", Score { stars, error })
  }

  expect scores.best_at(menu[0]) == Score { stars: 2, error: 16 }
  expect scores.best_at(menu[1]) is none and scores.stars_at(mystery(1)) == 0
}

test "a score can be recorded, whatever error was saved before" {
  var scores = json.decode<Scores>(`{"best":{"halves":{"stars":0,"error":-9223372036854775808}}}`)
  scores.record("halves", Score { stars: 3, error: 0 })
  expect scores.stars_at(menu[0]) == 3
}
