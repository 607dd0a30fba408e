import json
import test_tabs { BrowserTab, css, wait }
import ./helpers {
  cut_into, open_on_phone, portions, saved_tour, scroll_to_bottom, title, tour_key,
}
import ./rules/logbook { Logbook }

with test_tabs

// Saves morning 1 with 72 and 18 afloat, one snip left and the open loop over the 72, and reloads.
fn save_cut_morning(tab: BrowserTab) {
  var logbook = cut_into(Logbook { seed: 1 }, [72, 18], 1)
  if edit logbook.afloat is some(afloat) {
    afloat.blobs[0].center = afloat.thread.center
    afloat.blobs[1].center.x = 850.0
  }

  tab.store(:local, tour_key, json.encode(logbook))
  tab.reload()
}

// Taps the same place on the screen twice, 0.2 seconds apart, whatever is there by then.
fn double_tap(tab: BrowserTab, button: Str) {
  box = tab.bounding_box(button)
  for pause in [200ms, 0ms] {
    page = tab.bounding_box(css("main"))
    (x, y) = (box.x + box.width / 2.0 - page.x, box.y + box.height / 2.0 - page.y)
    tab.finger_down(css("main"), x, y)
    tab.finger_up()
    wait(pause)
  }
}

test "a double tap on Tour doesn't spend a snip, though the page jumps under the finger" {
  set_time_limit(120s)
  (width, height) = each((375, 667), (390, 664), (360, 660))
  tab = open_on_phone(width, height)
  save_cut_morning(tab)
  scroll_to_bottom(tab)
  double_tap(tab, "Tour")
  expect portions(tab) == [72, 18] and tab.is_visible("1 snip left")
  if each(true, false) {
    tab.press("space")
  } else {
    wait(400ms)
    tab.tap("Snip")
  }

  expect portions(tab).size == 3
}

test "a double tap on Next opens the next morning uncut" {
  set_time_limit(120s)
  tab = open_on_phone(375, 553)
  helpers.resume_tour(tab, cut_into(helpers.on_morning(8), [30, 24, 36, 32, 18], 0))
  tab.press("s")
  wait(1s)
  scroll_to_bottom(tab)
  double_tap(tab, "Next")
  expect title(tab) == "Morning 9" and portions(tab) == [150] and tab.is_visible("7 snips left")
  expect saved_tour(tab).afloat is none
}
