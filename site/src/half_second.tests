import json
import test_tabs { BrowserTab, css, wait }
import ./gestures {
  Pointer, WayToSnip, click_here, clicks_and_taps, close_help_over, press_with, scroll_to_bottom,
  snip_by,
}
import ./helpers {
  Opening, cabin, cut_into, has_loop_at, meter, open_game, open_on_phone, open_second_morning,
  open_unclipped, pixel, play_up_to, point_in_cabin, portions, result, resume_tour, saved_tour,
  serve_on_tour, title, tour_key,
}
import ./rules/fixtures { logbook_on }
import ./rules/logbook { Logbook }
import ./sound { FakeSpeaker, Speaker }
import ./twins { full_house_after, open_twins }

with test_tabs, Speaker = FakeSpeaker {}

// The loop twangs whenever it snaps, even at thin air.
fn snaps() -> Int { Speaker.heard.count(tone => tone.from == 1900.0) }

// After a dialog closes.

// Every way that there is to close the help.
type Exit = click_button | tap_button | click_outside | tap_outside | enter | escape

fn open_and_close_help(tab: BrowserTab, exit: Exit) {
  tab.click("How to play")
  match exit {
    :click_button => tab.click("Back to breakfast")
    :tap_button => tab.tap("Back to breakfast")
    :click_outside => {
      tab.point_at(css("dialog"), -10.0, 100.0)
      click_here(tab)
    }
    :tap_outside => {
      tab.finger_down(css("dialog"), -10.0, 100.0)
      tab.finger_up()
    }
    :enter => tab.press_in("Back to breakfast", "enter")
    :escape => tab.press("escape")
  }

  expect tab.count(css("dialog")) == 0
}

// The juice is in the loop from these frames on, at a clipped loop and at a loose one.
fn open_with_juice_in_loop(is_clipped: Bool) -> BrowserTab {
  var twins = open_twins(if is_clipped { 1 } else { 6 })
  twins.tab.resize(800, 520)
  twins.play(if is_clipped { 100 } else { 50 })
  twins.tab
}

test "for half a second after a click or a tap closes the help, no click or tap snips" {
  set_time_limit(120s)
  tab = open_with_juice_in_loop(each(true, false))
  open_and_close_help(tab, each(Exit.click_button, :tap_button, :click_outside, :tap_outside))
  for pause in [450ms, 100ms] {
    for way in clicks_and_taps {
      snip_by(tab, way)
      expect (way, portions(tab).size) == (way, 1)
    }

    wait(pause)
  }

  // None of those shut the loop, or this would find it still opening.
  snip_by(tab, :finger)
  expect portions(tab).size == 2
}

test "a tap that begins just after the help closes doesn't snip when it lifts later" {
  set_time_limit(120s)
  tab = open_with_juice_in_loop(false)
  open_and_close_help(tab, :tap_button)
  wait(400ms)
  snip_by(tab, :finger, time: 200ms)
  expect portions(tab).size == 1
}

test "a key snips as soon as the help closes, and so does a click if a key closed it" {
  set_time_limit(120s)
  (exit, way) = each(
    (Exit.click_button, WayToSnip.space),
    (:click_outside, :space_on_button),
    (:tap_button, :enter_on_button),
    (:enter, :mouse),
    (:escape, :finger),
  )
  tab = open_with_juice_in_loop(false)
  open_and_close_help(tab, exit)
  snip_by(tab, way)
  expect portions(tab).size == 2
}

test "a double click on Back to breakfast doesn't spend a snip" {
  set_time_limit(120s)
  tab = open_game()
  tab.resize(1366, 768)
  wait(6s)
  tab.click("How to play")
  tab.hover("Back to breakfast")
  click_here(tab)
  wait(150ms)
  click_here(tab)
  expect portions(tab) == [120] and tab.is_visible("2 snips left")

  // The meter only has figures while the loop is open.
  expect meter(tab).size == 2
  wait(450ms)
  click_here(tab)
  expect portions(tab).size == 2
}

// Closes the help over the button, which has to ignore clicks and taps for half a second.
fn expect_button_to_wait(tab: BrowserTab, button: Str, has_answered: fn() -> Bool) {
  close_help_over(tab, button)
  wait(150ms)
  click_here(tab)
  tab.tap(button)

  // This press begins within the half second, and ends after it.
  wait(300ms)
  press_with(tab, :mouse, button, time: 150ms)
  expect not has_answered()
  tab.click(button)
  expect has_answered()
}

test "for half a second after a click closes the help, Serve, Start over and the menu ignore clicks" {
  set_time_limit(120s)
  tab = open_game()
  wait(4.4s)
  tab.press("space")
  button = each("Serve", "Start over", "Full house, 0 of 3 stars", "Mystery order")
  expect_button_to_wait(tab, button, () => portions(tab) != [100, 20])
}

test "a key presses Serve as soon as a click has closed the help" {
  set_time_limit(120s)
  tab = open_game()
  wait(4.4s)
  tab.press("space")
  close_help_over(tab, "Serve")
  tab.press_in("Serve", "enter")
  expect tab.is_visible("Pouring…")
}

// Plays as far as a result, and returns each way on from one in turn.
fn each_way_on(tab: BrowserTab) -> Str {
  button = play_up_to(tab, each(Opening.next, :try_again, :next_morning, :new_tour))
  tab.resize(1440, 800)  // In a smaller window, the help covers Try again.
  button
}

test "for half a second after a click closes the help, Next, Try again and New tour ignore clicks" {
  set_time_limit(120s)
  tab = open_game()
  button = each_way_on(tab)
  shown = result(tab)
  expect_button_to_wait(tab, button, () => result(tab) != shown)
  expect not shown.is_empty() and result(tab).is_empty()
}

test "a key presses Next, Try again or New tour as soon as a click has closed the help" {
  set_time_limit(120s)
  tab = open_game()
  button = each_way_on(tab)
  close_help_over(tab, button)
  tab.press_in(button, "enter")
  expect result(tab).is_empty()
}

test "a double click outside the help, over Next, leaves a full house's result up" {
  set_time_limit(120s)
  tab = full_house_after(6).tab
  tab.press("s")
  wait(1s)
  tab.resize(1366, 768)
  close_help_over(tab, "Next")
  click_here(tab)
  expect tab.is_visible("Lars had seconds: 16 drops.")
}

test "a double click outside the help doesn't serve, give up or start a tour" {
  set_time_limit(120s)
  tab = open_second_morning()
  shown = tab.screen()
  for button in ["Serve", "Give up"] {
    close_help_over(tab, button)
    click_here(tab)
    expect tab.screen() == shown
  }

  tab.reload()
  close_help_over(tab, "Serve")
  tab.click("Tour")
  expect title(tab) == "Half and half"
}

test "a double click on declining spends no snip, and presses nothing" {
  set_time_limit(120s)
  tab = open_second_morning()
  (shown, kept) = (tab.screen(), saved_tour(tab))
  tab.click("Give up")
  if each(true, false) { tab.click("Keep going") } else { tab.tap("Keep going") }
  wait(150ms)
  for target in [cabin, "Snip", "Serve", "Give up", "Mystery order"] { tab.click(target) }

  // Even a snip at thin air would have been saved.
  expect tab.screen() == shown and saved_tour(tab) == kept
  wait(400ms)
  tab.click("Snip")
  expect saved_tour(tab) != kept
}

test "a double click on declining doesn't go on to the next morning" {
  set_time_limit(120s)
  tab = open_game()
  tab.click("Tour")
  serve_on_tour(tab, [25, 27, 38], 1)
  wait(1s)
  tab.click("Give up")
  tab.click("Keep going")
  wait(150ms)
  tab.click("Next")
  expect title(tab) == "Morning 1"
  wait(400ms)
  tab.click("Next")
  expect title(tab) == "Morning 2"
}

// Morning 1, with the question that a tap on Give up asks.
fn ask_to_give_up() -> BrowserTab {
  tab = open_game()
  tab.tap("Tour")
  wait(600ms)
  tab.tap("Give up")
  tab
}

test "a tap snaps the loop just after Escape declines giving up" {
  set_time_limit(120s)
  tab = ask_to_give_up()
  tab.press("escape")
  wait(100ms)
  tab.tap("Snip")
  expect snaps() == 1
}

test "just after a tap declines giving up, Snip ignores a tap, but the sound button answers one" {
  set_time_limit(120s)
  tab = ask_to_give_up()
  tab.tap("Keep going")
  wait(100ms)
  tab.tap("Snip")
  expect snaps() == 0
  tab.tap("Turn sound off")
  expect tab.is_visible("Turn sound on")
}

// After a breakfast or a morning opens.

// Saves morning 1 with one snip left and the open loop over the first piece, and reloads.
fn save_cut_morning(tab: BrowserTab) {
  var logbook = cut_into(Logbook { seed: 1 }, [72, 18], 1)
  if edit logbook.afloat is some(afloat) {
    afloat.blobs[0].center = afloat.thread.center
    afloat.blobs[1].center.x = 150.0
  }

  tab.store(:local, tour_key, json.encode(logbook))
  tab.reload()
}

// Taps the same place on the screen twice, 0.2 seconds apart, whatever is there by then.
fn double_tap(tab: BrowserTab, button: Str) {
  box = tab.bounding_box(button)
  for pause in [200ms, 0ms] {
    page = tab.bounding_box(css("main"))
    (x, y) = (box.x + box.width / 2.0 - page.x, box.y + box.height / 2.0 - page.y)
    tab.finger_down(css("main"), x, y)
    tab.finger_up()
    wait(pause)
  }
}

test "a double tap on Tour doesn't spend a snip, though the page jumps under the finger" {
  set_time_limit(120s)
  (width, height) = each((375, 667), (390, 664), (360, 660))
  tab = open_on_phone(width, height)
  save_cut_morning(tab)
  scroll_to_bottom(tab)
  double_tap(tab, "Tour")
  expect portions(tab) == [72, 18] and tab.is_visible("1 snip left")
  if each(true, false) {
    tab.press("space")
  } else {
    wait(400ms)
    tab.tap("Snip")
  }

  expect portions(tab).size == 3
}

test "a double tap on Tour in the middle of its morning doesn't spend a snip either" {
  set_time_limit(120s)
  tab = open_on_phone(375, 667)
  save_cut_morning(tab)
  tab.press_in("Tour", "enter")
  wait(600ms)
  scroll_to_bottom(tab)
  double_tap(tab, "Tour")
  expect portions(tab) == [72, 18] and tab.is_visible("1 snip left")
}

test "a double tap on Next opens the next morning uncut" {
  set_time_limit(120s)
  tab = open_on_phone(375, 553)
  resume_tour(tab, cut_into(logbook_on(8), [30, 24, 36, 32, 18], 0))
  tab.press("s")
  wait(1s)
  scroll_to_bottom(tab)
  double_tap(tab, "Next")
  expect title(tab) == "Morning 9" and portions(tab) == [150] and tab.is_visible("7 snips left")
  expect saved_tour(tab).afloat is none
}

test "for half a second after a click or a tap opens anything, no click or tap snaps the loop" {
  set_time_limit(120s)
  tab = open_game()
  press_with(tab, each(Pointer.all), play_up_to(tab, each(Opening.all)))
  before = snaps()
  for pause in [50ms, 400ms] {
    wait(pause)
    for way in clicks_and_taps {
      snip_by(tab, way)
      expect (way, snaps()) == (way, before)
    }
  }

  // This begins within the half second, and ends after it.
  snip_by(tab, :finger, time: 100ms)
  expect snaps() == before
  snip_by(tab, :finger)
  expect snaps() == before + 1
}

test "a press that begins within half a second of an opening never serves, even if it ends later" {
  set_time_limit(120s)
  (opener, server) = (each(Pointer.all), each(Pointer.all))
  tab = open_game()
  save_cut_morning(tab)
  press_with(tab, opener, "Tour")
  press_with(tab, server, "Serve")
  wait(450ms)
  press_with(tab, server, "Serve", time: 100ms)
  expect portions(tab) == [72, 18]
  press_with(tab, server, "Serve")
  expect tab.is_visible("Pouring…")
}

test "keys work as soon as a tap opens a morning, and so do taps if a key opened it" {
  set_time_limit(120s)
  is_opened_by_key = each(false, true)
  tab = open_game()
  save_cut_morning(tab)
  if is_opened_by_key { tab.press_in("Tour", "enter") } else { tab.tap("Tour") }
  wait(50ms)
  snip_by(tab, if is_opened_by_key { :finger } else { :space_on_button })
  expect portions(tab).size == 3
  if is_opened_by_key { tab.tap("Serve") } else { tab.press_in("Serve", "enter") }
  expect tab.is_visible("Pouring…")
}

test "the half second runs from the latest opening, and a second tap on Tour opens nothing" {
  set_time_limit(120s)
  (second, expected) = each(("Tour", 1), ("Mystery order", 0))
  tab = open_game()
  tab.tap("Tour")
  wait(200ms)
  tab.tap(second)
  wait(400ms)
  tab.tap(cabin)
  expect snaps() == expected
}

test "Give up and How to play answer a tap just after one opens a morning" {
  set_time_limit(120s)
  (button, heading) = each(("Give up", "Give up this tour?"), ("How to play", "How to play"))
  tab = open_game()
  tab.tap("Tour")
  wait(200ms)
  tab.tap(button)
  expect tab.texts(css("dialog h2")) == [heading]
}

test "the mouse and a finger can lead the loop as soon as the help closes, or a breakfast opens" {
  set_time_limit(120s)
  tab = open_unclipped()
  if each(true, false) {
    tab.click("How to play")
    tab.click("Back to breakfast")
  } else {
    tab.click("Start over")
  }

  if each(false, true) {
    (from_x, from_y) = pixel(tab, 500.0, 280.0)
    (to_x, to_y) = pixel(tab, 800.0, 450.0)
    tab.finger_down(cabin, from_x, from_y)
    tab.finger_move(cabin, to_x, to_y)
  } else {
    point_in_cabin(tab, 800.0, 450.0)
  }

  wait(1s)
  expect has_loop_at(tab, 800.0, 450.0)
}
