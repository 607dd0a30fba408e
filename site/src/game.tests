import sim { always }
import test_tabs { BrowserTab, css, wait }
import ./helpers {
  closing, on_second_morning, open_game, plates, portions, result, resume_tour, serve_on_tour,
  standing, title,
}
import ./rules/blob { Drops }
import ./rules/fixtures { logbook_on }
import ./rules/logbook { Entry }

with test_tabs

test "a tour's second morning makes up for its first" {
  set_time_limit(120s)
  tab = open_game()
  expect standing(tab) == ["Play until the crew mutiny", "No best yet"]
  tab.click("Tour")
  expect title(tab) == "Morning 1" and tab.texts(css("nav [aria-current=true]")) == ["Tour"]
  expect plates(tab) == ["Imani wants 30", "Kenji wants 24", "Sofia wants 36"]
  expect portions(tab) == [90] and tab.is_visible("3 snips left") and tab.is_disabled("Serve")
  expect not tab.is_visible("Start over") and tab.count(css(".meter")) == 0

  serve_on_tour(tab, [25, 27, 38], 1)
  wait(1s)
  expect plates(tab) == ["Imani 27 of 30 3 short", "Kenji 25 of 24 1 over", "Sofia 38 of 36 2 over"]
  expect result(tab) == [
    "Nearly fair",
    "Imani was shortchanged by 3 drops.",
    "Total error: 6 drops",
    "1 snip carries over",
  ]
  expect standing(tab) == ["Morning 2 is under way", "Best: 1 morning, 2 stars"]
  expect not tab.is_visible("Try again") and tab.is_focused("Next")

  if each(true, false) { tab.click("Next") } else { tab.press("n") }
  expect title(tab) == "Morning 2" and portions(tab) == [90] and tab.is_visible("4 snips left")
  expect plates(tab)
    == ["Imani wants 33 owed 3", "Kenji wants 23 1 ahead", "Sofia wants 34 2 ahead"]
}

test "three snips carry over to a morning with a newcomer" {
  set_time_limit(120s)
  tab = open_game()
  resume_tour(tab, on_second_morning())
  serve_on_tour(tab, [33, 23, 34], 2)
  wait(1s)
  expect tab.is_visible("3 snips carry over")
  tab.press("n")
  expect title(tab) == "Morning 3" and portions(tab) == [122] and tab.is_visible("7 snips left")
  expect plates(tab) == ["Imani wants 30", "Kenji wants 24", "Sofia wants 36", "Lars wants 32"]
  expect tab.is_visible("Lars joins the crew, with a ration of 32 drops.")
}

test "the pour and the ledger agree on who gets the bigger of equal cups" {
  set_time_limit(120s)
  tab = open_game()
  tab.click("Tour")
  serve_on_tour(tab, [30, 18, 42], 0)
  serve_on_tour(tab, [32, 28, 30], 0)
  wait(1s)
  expect plates(tab)
    == ["Imani 30 of 30 spot on", "Kenji 32 of 30 2 over", "Sofia 28 of 30 2 short"]
  tab.press("n")
  expect plates(tab)
    == ["Imani wants 30", "Kenji wants 22 2 ahead", "Sofia wants 38 owed 2", "Lars wants 32"]
}

test "nothing changes during a tour's pour, whatever is pressed and however it turns out" {
  set_time_limit(120s)
  tab = open_game()
  resume_tour(tab, on_second_morning())
  served: List<Drops> = each([33, 23, 34], [23, 23, 44])
  serve_on_tour(tab, served, 0)
  pouring = tab.screen()
  expect tab.is_visible("Pouring…") and standing(tab) == ["Morning 2 is under way", "No best yet"]
  expect plates(tab)
    == ["Imani wants 33 owed 3", "Kenji wants 23 1 ahead", "Sofia wants 34 2 ahead"]
  for key in ["n", "r", "s", "space"] { tab.press(key) }
  tab.click("Tour")
  always(() => not result(tab).is_empty() or tab.screen() == pouring, () => wait(1s))
  expect not result(tab).is_empty()
}

// Every window has room for the whole width. A laptop's has room for the whole page, and a phone's
// for the stage and this button.
fn expect_to_fit(tab: BrowserTab, button: Str) {
  for (width, height) in [(1366, 650), (1280, 720), (1440, 800), (360, 700), (800, 380)] {
    tab.resize(width, height)
    expect not tab.overflows_horizontally(css("html, aside, aside p, .plates li, .menu button"))
    for part in [css(".stage"), if width > 1000 { css("main") } else { button }] {
      box = tab.bounding_box(part)
      expect box.y >= 0.0 and (box.y + box.height).round() <= F64(height)
    }
  }
}

test "six crew, nine snips and their closing card fit a laptop and a phone" {
  set_time_limit(120s)
  var logbook = logbook_on(9)
  logbook.served.push(Entry([26, 20, 32, 28, 22, 22], 3))
  tab = open_game()
  resume_tour(tab, logbook)
  expect tab.count(css(".snips span")) == 9 and tab.is_visible("9 snips left")
  expect plates(tab) == [
    "Imani wants 34 owed 4",
    "Kenji wants 26 owed 2",
    "Sofia wants 40 owed 4",
    "Lars wants 36 owed 4",
    "Priya wants 14 4 ahead",
    "Comet wants 5 10 ahead",
  ]
  expect_to_fit(tab, "Serve")
  tab.press("r")
  tab.click("Yes, give up")
  expect closing(tab)[6..]
    == ["Lars drank 220 of 224", "Priya drank 76 of 72", "Comet drank 20 of 10"]
  expect_to_fit(tab, "New tour")
}

test "a tour's plates are level and clear of the rail, and its button has room" {
  set_time_limit(120s)
  tab = open_game()
  tab.click("Tour")
  serve_on_tour(tab, [30, 22, 38], 1)
  wait(1s)
  tab.press("n")
  expect plates(tab) == ["Imani wants 30", "Kenji wants 26 owed 2", "Sofia wants 34 2 ahead"]
  for (width, height) in [
    (1366, 650), (1440, 900), (800, 1100), (520, 900), (390, 800), (800, 380),
  ] {
    tab.resize(width, height)
    for part in ["strong", "b"] {
      tops = [1, 2, 3].map(n => tab.bounding_box(css(".plates li:nth-child({n}) {part}")).y)
      expect tops[0] == tops[1] and tops[1] == tops[2]
    }

    plate = tab.bounding_box(css(".plates li:nth-child(2)"))
    name = tab.bounding_box(css(".plates strong", text: "Kenji"))
    balance = tab.bounding_box(css(".plates small", text: "owed 2"))
    expect name.y - plate.y >= 4.0 and balance.y + balance.height <= plate.y + plate.height
    expect tab.bounding_box(css(".tour svg")).x - tab.bounding_box("Tour").x >= 10.0
  }
}

test "the help explains seconds and tours, and gives a tour's keys while on one" {
  set_time_limit(120s)
  tab = open_game()
  tab.click("Tour")
  tab.click("How to play")
  expect tab.is_visible("A tour of duty")
  expect tab.texts(css("dialog ol li"))[4]
    == "Seconds. With portions to spare, one cup gets two. Any two may share any cup, and the smaller is the seconds."
  expect tab.texts(css("dialog dt"))[2..4] == ["Give up", "Next morning"]
}
