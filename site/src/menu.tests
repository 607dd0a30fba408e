import sim { always }
import test_tabs { BrowserTab, becomes_true, css, open_blank_tab, wait }
import ./helpers { open_game, plates, portions, result, serve_first_breakfast, title }

with test_tabs

test "stars are kept, a worse try doesn't lose them, and a reload carries on" {
  set_time_limit(120s)
  tab = open_game()
  serve_first_breakfast(tab, 7s)
  expect result(tab)
    == ["Nearly fair", "Kenji was shortchanged by 4 drops.", "Total error: 8 drops"]
  expect tab.is_visible("Half and half, 2 of 3 stars") and tab.is_focused("Next")

  tab.click("Try again")
  expect portions(tab) == [120] and tab.is_visible("2 snips left") and result(tab).is_empty()
  serve_first_breakfast(tab, 4.4s)
  expect tab.is_visible("Your best: 2 stars, 8 drops of error") and tab.is_focused("Try again")

  tab.reload()
  expect title(tab) == "By eye" and tab.is_visible("2 of 24 stars")
  expect plates(tab) == ["Sofia wants 40", "Lars wants 80"]
}

// Serves the first breakfast for three stars, and stops while the juice is on its way.
fn begin_perfect_pour(tab: BrowserTab) {
  wait(7.25s)
  tab.press("space")
  expect portions(tab) == [60, 60]
  tab.press("s")
  wait(100ms)
  expect tab.is_visible("Pouring…")
}

// The total, and the stars that are lit at the first breakfast.
fn menu_stars(tab: BrowserTab) -> (Text, Int) {
  lit = tab.count(css(".menu button:first-of-type .lit"))
  expect tab.is_visible("Half and half, {lit} of 3 stars")
  (tab.texts(css(".menu header p")).join(""), lit)
}

test "the menu doesn't show new stars until the juice lands" {
  set_time_limit(120s)
  tab = open_game()
  begin_perfect_pour(tab)
  expect menu_stars(tab) == ("0 of 24 stars", 0)
  expect becomes_true(1s, () => tab.is_visible("A perfect pour!"))
  expect menu_stars(tab) == ("3 of 24 stars", 3)
}

test "nothing on the page changes during a pour, whatever the best score was before" {
  set_time_limit(120s)
  (before, save) = each(
    (0, `{"best":{"thirds":{"stars":2,"error":8},"halves":{"error":4,"stars":0}}}`),
    (1, `{"best":{"thirds":{"stars":2,"error":8},"halves":{"error":4,"stars":1}}}`),
    (3, `{"best":{"thirds":{"stars":2,"error":8},"halves":{"error":4,"stars":3}}}`),
  )
  tab = open_game()
  tab.store(:local, "juice-in-orbit.scores", save)
  begin_perfect_pour(tab)
  pouring = tab.screen()
  expect menu_stars(tab) == ("{before + 2} of 24 stars", before)
  always(
    () => if result(tab).is_empty() {
      tab.screen() == pouring
    } else {
      menu_stars(tab) == ("5 of 24 stars", 3)
    },
    () => wait(1s),
  )
  expect result(tab)[0] == "A perfect pour!"
}

type Departure = next | start_over | choose_another | reload

test "someone who leaves during the pour keeps that score, and sees it at once" {
  set_time_limit(120s)
  tab = open_game()
  begin_perfect_pour(tab)
  match each(Departure.all) {
    :next => tab.press("n")
    :start_over => tab.press("r")
    :choose_another => tab.click("Extra fizzy, 0 of 3 stars")
    :reload => tab.reload()
  }

  expect menu_stars(tab) == ("3 of 24 stars", 3)
  tab.reload()
  expect menu_stars(tab) == ("3 of 24 stars", 3)
}

test "Next goes on to the following breakfast" {
  set_time_limit(120s)
  tab = open_game()
  serve_first_breakfast(tab, 4.4s)
  tab.click("Next")
  expect title(tab) == "By eye"
  expect tab.texts(css("nav [aria-current=true]")) == ["2"]
}

test "choosing a breakfast in the middle of a pour leaves nothing of the last one" {
  set_time_limit(120s)
  tab = open_game()
  wait(4s)
  tab.click("Snip")
  tab.click("Serve")
  tab.click("Extra fizzy, 0 of 3 stars")
  wait(2s)
  expect result(tab).is_empty() and portions(tab) == [130] and tab.is_visible("4 snips left")
  expect plates(tab) == ["Priya wants 20", "Sofia wants 50", "Imani wants 35", "Kenji wants 25"]
}

test "a mystery order has just enough juice, and stays the same when it's started over" {
  set_time_limit(120s)
  tab = open_game()
  tab.click("Mystery order")
  first = plates(tab)
  expect portions(tab) == [tab.texts(css(".plates b")).sum(wish => wish.to_int() else 0)]
  tab.click("Start over")
  expect plates(tab) == first
  tab.click(css("button.mystery"))
  expect plates(tab) != first
}

test "scores that can't be read don't stop the game" {
  set_time_limit(120s)
  tab = open_blank_tab()
  tab.store(:local, "juice-in-orbit.scores", `{"best":{"halves":{"stars":7,"error":0}}}`)
  tab.visit("/")
  expect title(tab) == "Half and half" and tab.is_visible("0 of 24 stars")
}

test "after the last breakfast comes a mystery order, which earns no stars on the menu" {
  set_time_limit(120s)
  tab = open_game()
  tab.click("Full house, 0 of 3 stars")
  tab.press("n")
  expect title(tab) == "Mystery order"
  wait(5s)
  tab.press("space")
  tab.click("Serve")
  wait(1s)
  expect result(tab).size == 3 and tab.stored(:local, "juice-in-orbit.scores") is none
}

test "two tabs that serve at the same time keep each other's scores" {
  set_time_limit(120s)
  (first, second) = (open_game(), open_game())
  second.click("By eye, 0 of 3 stars")
  wait(7s)
  for tab in [first, second] { tab.press("space") }
  for tab in [first, second] { tab.press("s") }
  saved = first.stored(:local, "juice-in-orbit.scores") else ""
  expect saved.contains(`"halves"`) and saved.contains(`"thirds"`)
}
