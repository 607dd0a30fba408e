import json
import test_tabs { BrowserTab, css, wait }
import ./helpers {
  cabin, closing, color_in_cabin, cut_into, on_second_morning, open_game, open_second_morning,
  portions, resume_tour, saved_tour, serve_on_tour, standing, title, tour_key,
}

with test_tabs

// A row of the picture that crosses both pieces.
fn painted(tab: BrowserTab) -> List<Int> {
  List.filled_by(60, i => color_in_cabin(tab, 120.0 + 8.0 * F64(i), 130.0).r)
}

test "N and Tour change nothing, and R holds the juice still until it's declined" {
  set_time_limit(120s)
  tab = open_second_morning()
  (before, shown) = (painted(tab), tab.screen())
  tab.press("n")
  tab.click("Tour")
  expect tab.screen() == shown
  tab.press("r")
  expect tab.is_focused("Keep going")
  wait(5s)
  tab.press(each("space", "escape"))
  expect painted(tab) == before and tab.screen() == shown and tab.is_focused(cabin)
  wait(200ms)
  expect painted(tab) != before
}

test "agreeing ends the tour for good, and the morning that wasn't served doesn't count" {
  set_time_limit(120s)
  tab = open_game()
  tab.click("Tour")
  serve_on_tour(tab, [25, 27, 38], 1)
  if each(true, false) {
    wait(1s)
  } else {
    resume_tour(tab, cut_into(saved_tour(tab), [30, 60], 3))
  }

  tab.press("r")
  tab.click("Yes, give up")
  expect closing(tab) == [
    "You've given up", "Score: 1 morning, 2 stars", "Best: 1 morning, 2 stars",
    "Imani drank 27 of 30", "Kenji drank 25 of 24", "Sofia drank 38 of 36",
  ]
  expect not tab.is_visible("1 snip carries over")
  (shown, kept) = (tab.screen(), saved_tour(tab))
  wait(600ms)
  for key in ["s", "r"] { tab.press(key) }
  tab.click(cabin)
  expect tab.screen() == shown and saved_tour(tab) == kept
  tab.reload()
  expect standing(tab) == ["Play until the crew mutiny", "Best: 1 morning, 2 stars"]
}

test "only a separate click agrees, and then the keyboard can start a new tour" {
  set_time_limit(120s)
  tab = open_second_morning()
  tab.click("Give up")
  tab.fire_event("Yes, give up", "click", detail: "2")
  expect closing(tab).is_empty()
  tab.press_in("Yes, give up", "enter")
  expect tab.is_focused("New tour")
  tab.press("n")
  expect title(tab) == "Morning 1" and portions(tab) == [90]
}

test "the question goes if another tab moves the tour on" {
  set_time_limit(120s)
  tab = open_second_morning()
  tab.press("r")
  tab.store(:local, tour_key, json.encode(cut_into(on_second_morning(), [90], 3)))
  expect tab.count(css("dialog")) == 0 and standing(tab)[0] == "Morning 2 is under way"
}
