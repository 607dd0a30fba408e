import test_tabs { css, wait }
import ./helpers {
  closing, on_second_morning, open_game, plates, portions, result, resume_tour, serve_on_tour,
  standing, title,
}

with test_tabs

test "a mutiny ends the tour with a card, whose best is the better of the two" {
  set_time_limit(120s)
  (before, best) = each(
    (`{"mornings":1,"stars":1}`, "Best: 1 morning, 2 stars"),
    (`{"mornings":1,"stars":3}`, "Best: 1 morning, 3 stars"),
    (`{"mornings":2,"stars":2}`, "Best: 2 mornings, 2 stars"),
  )
  tab = open_game()
  tab.store(:local, "juice-in-orbit.best-tour", before)
  resume_tour(tab, on_second_morning())
  serve_on_tour(tab, [23, 23, 44], 0)
  wait(1s)
  expect result(tab)
    == ["Mutiny at breakfast", "Imani was shortchanged by 10 drops.", "Total error: 20 drops"]
  expect closing(tab) == [
    "The crew have mutinied", "Score: 1 morning, 2 stars", best,
    "Imani drank 50 of 60", "Kenji drank 48 of 48", "Sofia drank 82 of 72",
  ]
  expect standing(tab) == ["Play until the crew mutiny", best] and tab.is_visible("0 of 24 stars")
  expect tab.stored(:local, "juice-in-orbit.scores") is none
}

test "after a mutiny, New tour, N and Tour each start afresh" {
  set_time_limit(120s)
  tab = open_game()
  resume_tour(tab, on_second_morning())
  serve_on_tour(tab, [23, 23, 44], 2)
  wait(1s)
  expect tab.is_focused("New tour")
  way = each("New tour", "n", "Tour")
  if way == "n" { tab.press("n") } else { tab.click(way) }
  expect title(tab) == "Morning 1" and tab.count(css(".closing, .result")) == 0
  expect plates(tab) == ["Imani wants 30", "Kenji wants 24", "Sofia wants 36"]
  expect portions(tab) == [90] and tab.is_visible("3 snips left")
}

test "a tour that's given up at once lists the first three of the crew, and sets no best" {
  set_time_limit(120s)
  tab = open_game()
  tab.click("Tour")
  tab.click("Give up")
  tab.click("Yes, give up")
  expect closing(tab) == [
    "You've given up", "Score: 0 mornings, 0 stars", "Best: 0 mornings, 0 stars",
    "Imani drank 0 of 0", "Kenji drank 0 of 0", "Sofia drank 0 of 0",
  ]
  expect standing(tab) == ["Play until the crew mutiny", "No best yet"]
}
