import test_tabs { css, wait }
import ./gestures { click_here }
import ./helpers { cabin, has_loop_at, open_game, open_unclipped, pixel, point_in_cabin, portions }

with test_tabs

test "the loop comes to the mouse" {
  set_time_limit(120s)
  tab = open_unclipped()
  wait(100ms)
  expect has_loop_at(tab, 500.0, 280.0)
  point_in_cabin(tab, 800.0, 450.0)
  wait(1s)
  expect has_loop_at(tab, 800.0, 450.0) and not has_loop_at(tab, 500.0, 280.0)
}

test "a press cuts where the loop is, even if the mouse has jumped onto the juice" {
  set_time_limit(120s)
  tab = open_unclipped()
  point_in_cabin(tab, 330.0, 240.0)
  click_here(tab)
  expect portions(tab) == [120] and tab.is_visible("3 snips left")
  wait(1s)
  click_here(tab)
  expect portions(tab).size == 2 and tab.is_visible("2 portions for 3 cups. Keep snipping.")
}

test "the arrow keys lead the loop until they're let go" {
  set_time_limit(120s)
  tab = open_unclipped()
  tab.key_down("down")
  wait(500ms)
  tab.key_up("down")
  tab.key_down("right")
  wait(1s)
  tab.key_up("right")
  wait(1s)
  expect has_loop_at(tab, 840.0, 450.0)
}

test "a dialog lets go of an arrow key that's still down" {
  set_time_limit(120s)
  tab = open_game()
  tab.press_in("Tour", "enter")
  wait(100ms)
  tab.key_down("right")
  wait(200ms)
  tab.press(each("?", "r"))
  expect tab.count(css("dialog")) == 1
  tab.press("escape")
  wait(1s)
  expect has_loop_at(tab, 568.0, 280.0)
}

test "an arrow key that's held with Alt doesn't lead the loop" {
  set_time_limit(120s)
  tab = open_game()
  tab.press_in("Tour", "enter")
  for key in ["alt", "right"] { tab.key_down(key) }
  wait(1s)
  expect has_loop_at(tab, 500.0, 280.0)
}

test "a finger drags the loop from anywhere without snipping, and then a tap snips" {
  set_time_limit(120s)
  tab = open_unclipped()
  (from_x, from_y) = pixel(tab, 800.0, 450.0)
  (to_x, to_y) = pixel(tab, 650.0, 410.0)
  tab.finger_down(cabin, from_x, from_y)
  tab.finger_move(cabin, to_x, to_y)
  wait(1s)
  tab.finger_up()
  expect has_loop_at(tab, 350.0, 240.0) and portions(tab) == [120]
  tab.tap(cabin)
  expect portions(tab).size == 2
}

test "a tap cuts the same, whether the finger lifts at once or a moment later" {
  set_time_limit(120s)
  tab = open_game()
  wait(100ms)
  tab.click("Extra fizzy, 0 of 3 stars")
  wait(4.5s)
  tab.finger_down(cabin, 100.0, 100.0)
  wait(each(0ms, 200ms))
  tab.finger_up()
  expect portions(tab) == [51, 79]
}

test "a finger that rests doesn't snip, and holds the juice up for only 0.4 seconds" {
  set_time_limit(120s)
  tab = open_game()
  wait(100ms)
  tab.click("Extra fizzy, 0 of 3 stars")
  wait(4s)
  tab.finger_down(cabin, 100.0, 100.0)
  wait(900ms)
  tab.finger_up()
  expect portions(tab) == [130]
  tab.press("space")
  expect portions(tab) == [51, 79]
}

test "a tap that begins while the loop is shut doesn't cut when it opens" {
  set_time_limit(120s)
  tab = open_unclipped()
  point_in_cabin(tab, 340.0, 240.0)
  tab.press("space")
  wait(400ms)
  tab.finger_down(cabin, 100.0, 100.0)
  wait(200ms)
  tab.finger_up()
  expect portions(tab) == [120]
  tab.tap(cabin)
  expect portions(tab).size == 2
}

test "a touch that's interrupted doesn't snip, and doesn't spoil the next" {
  set_time_limit(120s)
  tab = open_unclipped()
  wait(4s)
  tab.finger_down(cabin, 100.0, 100.0)
  tab.cancel_touch()
  tab.finger_down(cabin, 100.0, 100.0)
  expect portions(tab) == [120]
  tab.finger_up()
  expect portions(tab).size == 2
}

test "a second finger snips at once, and the first doesn't snip again when it lifts" {
  set_time_limit(120s)
  tab = open_unclipped()
  wait(4s)
  tab.finger_down(cabin, 100.0, 100.0)
  tab.finger_down(cabin, 600.0, 100.0, finger: 2)
  expect tab.is_visible("2 snips left")
  tab.finger_up(finger: 2)
  wait(550ms)
  tab.finger_up()
  expect tab.is_visible("2 snips left")
}

test "a finger snips as it lands when the loop is clipped" {
  set_time_limit(120s)
  tab = open_game()
  wait(4.4s)
  tab.finger_down(cabin, 100.0, 100.0)
  expect portions(tab) == [100, 20]
}
