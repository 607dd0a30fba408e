import test_tabs { BrowserTab, css, wait }
import ./gestures { click_here, close_help_over, press_with }
import ./helpers { Opening, cabin, meter, open_game, play_up_to, portions, result, title }

with test_tabs

test "a whole breakfast can be played from the keyboard" {
  set_time_limit(120s)
  tab = open_game()
  tab.press("s")
  wait(7.25s)
  tab.press("space")
  expect portions(tab) == [60, 60]
  tab.press("s")
  wait(1s)
  expect result(tab) == ["A perfect pour!", "Nobody was shortchanged.", "Total error: 0 drops"]
  tab.press("space")
  expect title(tab) == "By eye" and tab.is_focused(cabin)
  tab.press("n")
  expect title(tab) == "Unclipped"
}

test "after a click on a button, Space snips and doesn't press that button again" {
  set_time_limit(120s)
  tab = open_game()
  tab.click("Half and half, 0 of 3 stars")
  wait(4s)
  tab.press("space")
  expect portions(tab).size == 2
  tab.press("r")
  expect portions(tab) == [120] and tab.is_visible("2 snips left")
}

test "Space on the Snip button cuts what the meter showed as the key went down" {
  set_time_limit(120s)
  tab = open_game()
  tab.focus("Snip")
  wait(6s)
  expect meter(tab) == ["80", "40"]
  tab.key_down("space")
  wait(150ms)
  tab.key_up("space")
  expect portions(tab) == [80, 40] and tab.is_visible("1 snip left")
}

test "holding Space down snips only once" {
  set_time_limit(120s)
  tab = open_game()
  wait(4.4s)
  tab.key_down("space")
  wait(550ms)
  tab.key_repeat("space")
  tab.key_up("space")
  expect tab.is_visible("1 snip left")
}

test "the help pauses the game, and can't be used to snip at leisure" {
  set_time_limit(120s)
  tab = open_game()
  wait(4.4s)
  tab.click("How to play")
  wait(1s)
  tab.press("space")
  expect tab.texts(css("dialog ul li"))[2] == "Everyone is at most 2 drops short"
  tab.click("Back to breakfast")
  expect portions(tab) == [120] and meter(tab) == ["100", "20"]
  tab.press("space")
  expect portions(tab) == [100, 20]
}

test "a double click on Back to breakfast doesn't spend a snip" {
  set_time_limit(120s)
  tab = open_game()
  tab.resize(1366, 768)
  wait(6s)
  tab.click("How to play")
  tab.hover("Back to breakfast")
  click_here(tab)
  wait(150ms)
  click_here(tab)
  expect portions(tab) == [120] and tab.is_visible("2 snips left")

  // The meter only has figures while the loop is open.
  expect meter(tab).size == 2
  wait(450ms)
  click_here(tab)
  expect portions(tab).size == 2
}

// Closes the help over the button, which has to ignore clicks and taps for half a second.
fn expect_button_to_wait(tab: BrowserTab, button: Str, has_answered: fn() -> Bool) {
  close_help_over(tab, button)
  wait(150ms)
  click_here(tab)
  tab.tap(button)

  // This press begins within the half second, and ends after it.
  wait(300ms)
  press_with(tab, :mouse, button, time: 150ms)
  expect not has_answered()
  tab.click(button)
  expect has_answered()
}

test "for half a second after a click closes the help, Serve, Start over and the menu ignore clicks" {
  set_time_limit(120s)
  tab = open_game()
  wait(4.4s)
  tab.press("space")
  button = each("Serve", "Start over", "Full house, 0 of 3 stars", "Mystery order")
  expect_button_to_wait(tab, button, () => portions(tab) != [100, 20])
}

// Plays as far as a result, and returns each way on from one in turn.
fn each_way_on(tab: BrowserTab) -> Str {
  button = play_up_to(tab, each(Opening.next, :try_again, :next_morning, :new_tour))
  tab.resize(1440, 800)  // In a smaller window, the help covers Try again.
  button
}

test "for half a second after a click closes the help, Next, Try again and New tour ignore clicks" {
  set_time_limit(120s)
  tab = open_game()
  button = each_way_on(tab)
  shown = result(tab)
  expect_button_to_wait(tab, button, () => result(tab) != shown)
  expect not shown.is_empty() and result(tab).is_empty()
}

test "a key presses Next, Try again or New tour as soon as a click has closed the help" {
  set_time_limit(120s)
  tab = open_game()
  button = each_way_on(tab)
  close_help_over(tab, button)
  tab.press_in(button, "enter")
  expect result(tab).is_empty()
}

test "a key presses Serve as soon as a click has closed the help" {
  set_time_limit(120s)
  tab = open_game()
  wait(4.4s)
  tab.press("space")
  close_help_over(tab, "Serve")
  tab.press_in("Serve", "enter")
  expect tab.is_visible("Pouring…")
}

test "Space straight after Back to breakfast cuts the juice that was paused" {
  set_time_limit(120s)
  tab = open_game()
  tab.resize(1366, 768)
  wait(6s)
  tab.click("How to play")
  tab.click("Back to breakfast")
  tab.press("space")
  expect portions(tab) == [80, 40]
}

test "turning the sound off is remembered" {
  set_time_limit(120s)
  tab = open_game()
  tab.click("Turn sound off")
  tab.reload()
  expect tab.is_visible("Turn sound on")
  tab.press("m")
  expect tab.is_visible("Turn sound off")
}
