// A tour on the page, from one morning to the next. Its saving is tested in duty.tests.
import sim { always }
import test_tabs { css, wait }
import ./helpers {
  on_second_morning, open_game, plates, portions, result, resume_tour, serve_on_tour, standing,
  title,
}
import ./rules/blob { Drops }

with test_tabs

test "a tour's second morning makes up for its first" {
  set_time_limit(120s)
  tab = open_game()
  expect standing(tab) == ["Play until the crew mutiny", "No best yet"]
  tab.click("Tour")
  expect title(tab) == "Morning 1" and tab.texts(css("nav [aria-current=true]")) == ["Tour"]
  expect plates(tab) == ["Imani wants 30", "Kenji wants 24", "Sofia wants 36"]
  expect portions(tab) == [90] and tab.is_visible("3 snips left") and tab.is_disabled("Serve")
  expect not tab.is_visible("Start over") and tab.count(css(".meter")) == 0

  serve_on_tour(tab, [25, 27, 38], 1)
  wait(1s)
  expect plates(tab) == ["Imani 27 of 30 3 short", "Kenji 25 of 24 1 over", "Sofia 38 of 36 2 over"]
  expect result(tab) == [
    "Nearly fair",
    "Imani was shortchanged by 3 drops.",
    "Total error: 6 drops",
    "1 snip carries over",
  ]
  expect standing(tab) == ["Morning 2 is under way", "Best: 1 morning, 2 stars"]
  expect not tab.is_visible("Try again") and tab.is_focused("Next")

  if each(true, false) { tab.click("Next") } else { tab.press("n") }
  expect title(tab) == "Morning 2" and portions(tab) == [90] and tab.is_visible("4 snips left")
  expect plates(tab)
    == ["Imani wants 33 owed 3", "Kenji wants 23 1 ahead", "Sofia wants 34 2 ahead"]
}

test "three snips carry over to a morning with a newcomer" {
  set_time_limit(120s)
  tab = open_game()
  resume_tour(tab, on_second_morning())
  serve_on_tour(tab, [33, 23, 34], 2)
  wait(1s)
  expect tab.is_visible("3 snips carry over")
  tab.press("n")
  expect title(tab) == "Morning 3" and portions(tab) == [122] and tab.is_visible("7 snips left")
  expect plates(tab) == ["Imani wants 30", "Kenji wants 24", "Sofia wants 36", "Lars wants 32"]
  expect tab.is_visible("Lars joins the crew, with a ration of 32 drops.")
}

test "the pour and the ledger agree on who gets the bigger of equal cups" {
  set_time_limit(120s)
  tab = open_game()
  tab.click("Tour")
  serve_on_tour(tab, [30, 18, 42], 0)
  serve_on_tour(tab, [32, 28, 30], 0)
  wait(1s)
  expect plates(tab)
    == ["Imani 30 of 30 spot on", "Kenji 32 of 30 2 over", "Sofia 28 of 30 2 short"]
  tab.press("n")
  expect plates(tab)
    == ["Imani wants 30", "Kenji wants 22 2 ahead", "Sofia wants 38 owed 2", "Lars wants 32"]
}

test "nothing changes during a tour's pour, whatever is pressed and however it turns out" {
  set_time_limit(120s)
  tab = open_game()
  resume_tour(tab, on_second_morning())
  served: List<Drops> = each([33, 23, 34], [23, 23, 44])
  serve_on_tour(tab, served, 0)
  pouring = tab.screen()
  expect tab.is_visible("Pouring…") and standing(tab) == ["Morning 2 is under way", "No best yet"]
  expect plates(tab)
    == ["Imani wants 33 owed 3", "Kenji wants 23 1 ahead", "Sofia wants 34 2 ahead"]
  for key in ["n", "r", "s", "space"] { tab.press(key) }
  tab.click("Tour")
  always(() => not result(tab).is_empty() or tab.screen() == pouring, () => wait(1s))
  expect not result(tab).is_empty()
}
