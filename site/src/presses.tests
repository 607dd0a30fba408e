import json
import test_tabs { BrowserTab, css, wait }
import ./gestures { Pointer, clicks_and_taps, press_with, scroll_to_bottom, snip_by }
import ./helpers {
  Opening, cabin, cut_into, open_game, open_on_phone, play_up_to, portions, resume_tour, saved_tour,
  title, tour_key,
}
import ./rules/blob { Drops }
import ./rules/fixtures { logbook_on }
import ./rules/logbook { Logbook }
import ./sound { FakeSpeaker, Speaker }

with test_tabs, Speaker = FakeSpeaker {}

// Saves morning 1 with one snip left and the open loop over the first piece, and reloads.
fn save_cut_morning(tab: BrowserTab, pieces: [Drops] = [72, 18]) {
  var logbook = cut_into(Logbook { seed: 1 }, pieces, 1)
  if edit logbook.afloat is some(afloat) {
    afloat.blobs[0].center = afloat.thread.center
    afloat.blobs[1].center.x = 150.0
  }

  tab.store(:local, tour_key, json.encode(logbook))
  tab.reload()
}

// Taps the same place on the screen twice, 0.2 seconds apart, whatever is there by then.
fn double_tap(tab: BrowserTab, button: Str) {
  box = tab.bounding_box(button)
  for pause in [200ms, 0ms] {
    page = tab.bounding_box(css("main"))
    (x, y) = (box.x + box.width / 2.0 - page.x, box.y + box.height / 2.0 - page.y)
    tab.finger_down(css("main"), x, y)
    tab.finger_up()
    wait(pause)
  }
}

test "a double tap on Tour doesn't spend a snip, though the page jumps under the finger" {
  set_time_limit(120s)
  (width, height) = each((375, 667), (390, 664), (360, 660))
  tab = open_on_phone(width, height)
  save_cut_morning(tab)
  scroll_to_bottom(tab)
  double_tap(tab, "Tour")
  expect portions(tab) == [72, 18] and tab.is_visible("1 snip left")
  if each(true, false) {
    tab.press("space")
  } else {
    wait(400ms)
    tab.tap("Snip")
  }

  expect portions(tab).size == 3
}

test "a double tap on Next opens the next morning uncut" {
  set_time_limit(120s)
  tab = open_on_phone(375, 553)
  resume_tour(tab, cut_into(logbook_on(8), [30, 24, 36, 32, 18], 0))
  tab.press("s")
  wait(1s)
  scroll_to_bottom(tab)
  double_tap(tab, "Next")
  expect title(tab) == "Morning 9" and portions(tab) == [150] and tab.is_visible("7 snips left")
  expect saved_tour(tab).afloat is none
}

// The loop twangs whenever it snaps, even at thin air.
fn snaps() -> Int { Speaker.heard.count(tone => tone.from == 1900.0) }

test "for half a second after a click or a tap opens anything, no click or tap snaps the loop" {
  set_time_limit(120s)
  tab = open_game()
  press_with(tab, each(Pointer.all), play_up_to(tab, each(Opening.all)))
  before = snaps()
  for pause in [50ms, 400ms] {
    wait(pause)
    for way in clicks_and_taps {
      snip_by(tab, way)
      expect (way, snaps()) == (way, before)
    }
  }

  // This begins within the half second, and ends after it.
  snip_by(tab, :finger, time: 100ms)
  expect snaps() == before
  snip_by(tab, :finger)
  expect snaps() == before + 1
}

test "nor does one press Serve, even if it ends later" {
  set_time_limit(120s)
  (opener, server) = (each(Pointer.all), each(Pointer.all))
  tab = open_game()
  save_cut_morning(tab)
  press_with(tab, opener, "Tour")
  press_with(tab, server, "Serve")
  wait(450ms)
  press_with(tab, server, "Serve", time: 100ms)
  expect portions(tab) == [72, 18]
  press_with(tab, server, "Serve")
  expect tab.is_visible("Pouring…")
}

test "keys work as soon as a tap opens a morning, and so do taps if a key opened it" {
  set_time_limit(120s)
  is_opened_by_key = each(false, true)
  tab = open_game()
  save_cut_morning(tab)
  if is_opened_by_key { tab.press_in("Tour", "enter") } else { tab.tap("Tour") }
  wait(50ms)
  snip_by(tab, if is_opened_by_key { :finger } else { :space_on_button })
  expect portions(tab).size == 3
  if is_opened_by_key { tab.tap("Serve") } else { tab.press_in("Serve", "enter") }
  expect tab.is_visible("Pouring…")
}

test "the half second runs from the latest opening, and a second tap on Tour opens nothing" {
  set_time_limit(120s)
  (second, expected) = each(("Tour", 1), ("Mystery order", 0))
  tab = open_game()
  tab.tap("Tour")
  wait(200ms)
  tab.tap(second)
  wait(400ms)
  tab.tap(cabin)
  expect snaps() == expected
}

test "a double tap on Tour in the middle of its morning doesn't spend a snip either" {
  set_time_limit(120s)
  tab = open_on_phone(375, 667)
  save_cut_morning(tab)
  tab.press_in("Tour", "enter")
  wait(600ms)
  scroll_to_bottom(tab)
  double_tap(tab, "Tour")
  expect portions(tab) == [72, 18] and tab.is_visible("1 snip left")
}

test "Give up and How to play answer a tap just after one opens a morning" {
  set_time_limit(120s)
  (button, heading) = each(("Give up", "Give up this tour?"), ("How to play", "How to play"))
  tab = open_game()
  tab.tap("Tour")
  wait(200ms)
  tab.tap(button)
  expect tab.texts(css("dialog h2")) == [heading]
}

// Morning 1, with the question that a tap on Give up asks.
fn ask_to_give_up() -> BrowserTab {
  tab = open_game()
  tab.tap("Tour")
  wait(600ms)
  tab.tap("Give up")
  tab
}

test "a tap snaps the loop just after Escape declines giving up" {
  set_time_limit(120s)
  tab = ask_to_give_up()
  tab.press("escape")
  wait(100ms)
  tab.tap("Snip")
  expect snaps() == 1
}

test "just after a tap declines giving up, Snip ignores a tap, but the sound button answers one" {
  set_time_limit(120s)
  tab = ask_to_give_up()
  tab.tap("Keep going")
  wait(100ms)
  tab.tap("Snip")
  expect snaps() == 0
  tab.tap("Turn sound off")
  expect tab.is_visible("Turn sound on")
}
