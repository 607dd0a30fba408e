// The page has room for its parts, on laptops and on phones.
import test_tabs { BrowserTab, css, wait }
import ./helpers { cabin, closing, open_game, plates, resume_tour, serve_on_tour }
import ./rules/fixtures { logbook_on }
import ./rules/logbook { Entry }

with test_tabs

test "the largest crew and the buttons fit on a phone, either way up" {
  set_time_limit(120s)
  tab = open_game()
  tab.click("Full house, 0 of 3 stars")
  for (width, height) in [(360, 700), (800, 380)] {
    tab.resize(width, height)
    expect not tab.overflows_horizontally(css("html, .plates li"))
    serve = tab.bounding_box("Serve")
    expect tab.bounding_box(cabin).y >= 0.0 and serve.y + serve.height <= F64(height)
  }
}

// Every window has room for the whole width. A laptop's has room for the whole page, and a phone's
// for the stage and this button.
fn expect_to_fit(tab: BrowserTab, button: Str) {
  for (width, height) in [(1366, 650), (1280, 720), (1440, 800), (360, 700), (800, 380)] {
    tab.resize(width, height)
    expect not tab.overflows_horizontally(css("html, aside, aside p, .plates li, .menu button"))
    for part in [css(".stage"), if width > 1000 { css("main") } else { button }] {
      box = tab.bounding_box(part)
      expect box.y >= 0.0 and (box.y + box.height).round() <= F64(height)
    }
  }
}

test "six crew, nine snips and their closing card fit a laptop and a phone" {
  set_time_limit(120s)
  var logbook = logbook_on(9)
  logbook.served.push(Entry([26, 20, 32, 28, 22, 22], 3))
  tab = open_game()
  resume_tour(tab, logbook)
  expect tab.count(css(".snips span")) == 9 and tab.is_visible("9 snips left")
  expect plates(tab) == [
    "Imani wants 34 owed 4",
    "Kenji wants 26 owed 2",
    "Sofia wants 40 owed 4",
    "Lars wants 36 owed 4",
    "Priya wants 14 4 ahead",
    "Comet wants 5 10 ahead",
  ]
  expect_to_fit(tab, "Serve")
  tab.press("r")
  tab.click("Yes, give up")
  expect closing(tab)[6..]
    == ["Lars drank 220 of 224", "Priya drank 76 of 72", "Comet drank 20 of 10"]
  expect_to_fit(tab, "New tour")
}

test "a tour's plates are level and clear of the rail, and its button has room" {
  set_time_limit(120s)
  tab = open_game()
  tab.click("Tour")
  serve_on_tour(tab, [30, 22, 38], 1)
  wait(1s)
  tab.press("n")
  expect plates(tab) == ["Imani wants 30", "Kenji wants 26 owed 2", "Sofia wants 34 2 ahead"]
  for (width, height) in [
    (1366, 650), (1440, 900), (800, 1100), (520, 900), (390, 800), (800, 380),
  ] {
    tab.resize(width, height)
    for part in ["strong", "b"] {
      tops = [1, 2, 3].map(n => tab.bounding_box(css(".plates li:nth-child({n}) {part}")).y)
      expect tops[0] == tops[1] and tops[1] == tops[2]
    }

    plate = tab.bounding_box(css(".plates li:nth-child(2)"))
    name = tab.bounding_box(css(".plates strong", text: "Kenji"))
    balance = tab.bounding_box(css(".plates small", text: "owed 2"))
    expect name.y - plate.y >= 4.0 and balance.y + balance.height <= plate.y + plate.height
    expect tab.bounding_box(css(".tour svg")).x - tab.bounding_box("Tour").x >= 10.0
  }
}
