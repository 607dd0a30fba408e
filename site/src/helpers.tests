import json
import test_tabs { BrowserTab, TestColor, css, open_blank_tab, open_tab, wait }
import ./rules/blob { Blob, Drops }
import ./rules/fixtures { logbook_on }
import ./rules/geometry { point }
import ./rules/logbook { Entry, Logbook }

pub const cabin = css("#cabin")

// Painting is most of a test's time. So the window is small, and the frames come at the slowest
// rate at which the game keeps up with the clock.
pub fn open_game() -> BrowserTab {
  tab = open_tab("/")
  tab.resize(1000, 640)
  tab.set_frame_rate(20)
  tab
}

pub fn open_on_phone(width: Int, height: Int) -> BrowserTab {
  tab = open_blank_tab()
  tab.add_touch_screen()
  tab.resize(width, height)
  tab.visit("/")
  tab.set_frame_rate(20)
  tab
}

pub fn title(tab: BrowserTab) -> Text { tab.texts(css(".panel h2")).join("") }
pub fn meter(tab: BrowserTab) -> List<Text> { tab.texts(css(".meter span")) }
pub fn plates(tab: BrowserTab) -> List<Text> { tab.texts(css(".plates li")) }
pub fn result(tab: BrowserTab) -> List<Text> { tab.texts(css(".result :is(h2, p)")) }

// The drops in each blob, as the canvas tells a screen reader.
pub fn portions(tab: BrowserTab) -> List<Int> {
  tab.name_of(cabin).replace(",", "").words().list().filter_map(word => word.to_int())
}

// Plays the first breakfast, whose juice always takes the same path. A snip after 4.4 seconds
// leaves 100 drops on the left, one after 7 seconds leaves 64, and one after 7.25 leaves 60.
pub fn serve_first_breakfast(tab: BrowserTab, snip_after: Duration) {
  wait(snip_after)
  tab.click(cabin)
  tab.click("Serve")
  wait(1s)
}

// Converts a place in the cabin to pixels on the canvas, which shows 30 units of wall all round.
pub fn pixel(tab: BrowserTab, x: F64, y: F64) -> (F64, F64) {
  unit = tab.bounding_box(cabin).width / 1060.0
  ((x + 30.0) * unit, (y + 30.0) * unit)
}

pub fn color_in_cabin(tab: BrowserTab, x: F64, y: F64) -> TestColor {
  (across, down) = pixel(tab, x, y)
  tab.color_at(cabin, across, down)
}

pub fn point_in_cabin(tab: BrowserTab, x: F64, y: F64) {
  (across, down) = pixel(tab, x, y)
  tab.point_at(cabin, across, down)
}

// The walls are drawn round a cabin of 1000 by 560.
pub fn expect_result_in_cabin(tab: BrowserTab) {
  (canvas, card) = (tab.bounding_box(cabin), tab.bounding_box(css(".result")))
  (left, top) = pixel(tab, 0.0, 0.0)
  (right, bottom) = pixel(tab, 1000.0, 560.0)
  expect left <= card.x - canvas.x <= right - card.width
  expect top <= card.y - canvas.y <= bottom - card.height
  expect not tab.overflows_horizontally(css("html, .result"))
}

pub const tour_key = "juice-in-orbit.tour"

pub fn standing(tab: BrowserTab) -> List<Text> { tab.texts(css("#standing p")) }
pub fn closing(tab: BrowserTab) -> List<Text> { tab.texts(css(".closing :is(h2, p, li)")) }

pub fn saved_tour(tab: BrowserTab) -> Logbook {
  json.decode<Logbook>(tab.stored(:local, tour_key) else panic("no tour is saved"))
}

// Saves this tour as an earlier visit would have, and presses Tour by a key, so that a click can
// snip or serve at once.
pub fn resume_tour(tab: BrowserTab, logbook: Logbook) {
  tab.store(:local, tour_key, json.encode(logbook))
  tab.reload()
  tab.press_in("Tour", "enter")
}

// A tour that has served 25, 27 and 38 on its first morning, with a snip left.
pub fn on_second_morning() -> Logbook { Logbook { seed: 1, served: [Entry([25, 27, 38], 1)] } }

// The same tour with its juice in these portions, which are well apart.
pub fn cut_into(logbook: Logbook, portions: [Drops], snips_left: Size) -> Logbook {
  (_, uncut) = logbook.resume() else panic("the tour was dropped")
  blobs = List.filled_by(portions.size, i => Blob {
    ..uncut.blobs[0],
    drops: portions[i],
    center: if i < 6 {
      point(200.0 + 300.0 * F64(i % 3), 150.0 + 260.0 * F64(i / 3))
    } else {
      point(350.0 + 300.0 * F64(i - 6), 280.0)
    },
  })

  var afloat = uncut.snapshot()
  afloat.blobs = blobs
  afloat.snips_left = snips_left
  Logbook { ..logbook, afloat }
}

// Cuts the juice of the tour that's under way into these portions, and serves them.
pub fn serve_on_tour(tab: BrowserTab, portions: [Drops], snips_left: Size) {
  resume_tour(tab, cut_into(saved_tour(tab), portions, snips_left))
  tab.click("Serve")
}

// Each kind of result, and the button that then leads on and has the focus.
pub table Outcome | onward: Str {
  breakfast       | "Try again"
  morning         | "Next"
  mutiny          | "New tour"
  longest         | "Next"
}

// Plays by the keyboard until Serve would give this outcome.
pub fn cut_for(tab: BrowserTab, outcome: Outcome) {
  match outcome {
    :breakfast => {
      tab.press_in("Fans on full, 0 of 3 stars", "enter")
      wait(2.5s)
      tab.press("space")
    }
    :morning => resume_tour(tab, cut_into(Logbook { seed: 1 }, [25, 27, 38], 1))
    :mutiny => resume_tour(tab, cut_into(logbook_on(9), [100, 50], 1))
    :longest => resume_tour(tab, cut_into(logbook_on(9), [29, 23, 34, 30, 9, 9, 8, 8], 0))
  }
}

// Every button that opens a breakfast or a morning, and the result that it comes after, if any.
pub table Opening | button: Str            | after: Outcome? {
  listed          | "By eye, 0 of 3 stars" | none
  mystery         | "Mystery order"        | none
  tour            | "Tour"                 | none
  start_over      | "Start over"           | none
  try_again       | "Try again"            | :breakfast
  next            | "Next"                 | :breakfast
  next_morning    | "Next"                 | :morning
  new_tour        | "New tour"             | :mutiny
}

// Gets as far as that button by the keyboard, and returns it.
pub fn play_up_to(tab: BrowserTab, opening: Opening) -> Str {
  if opening == :start_over { cut_for(tab, :breakfast) }
  if opening.after is some(outcome) {
    cut_for(tab, outcome)
    tab.press("s")
    wait(1s)
  }

  opening.button
}

// The second morning, after one cut.
pub fn open_second_morning() -> BrowserTab {
  tab = open_game()
  resume_tour(tab, cut_into(on_second_morning(), [30, 60], 3))
  wait(200ms)
  tab
}

// The juice starts about 185 units to the left of the loop, and 45 above it. A key opens it, so
// that a click can snip at once.
pub fn open_unclipped() -> BrowserTab {
  tab = open_game()
  tab.press_in("Unclipped, 0 of 3 stars", "enter")
  tab
}

// Looks for the green knot at the top of a loop that's centered here, and hasn't been snapped.
pub fn has_loop_at(tab: BrowserTab, x: F64, y: F64) -> Bool {
  color = color_in_cabin(tab, x + 88.9, y - 144.9)
  (color.r, color.g, color.b) == (143, 245, 224)
}
