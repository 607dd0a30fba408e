import test_tabs { wait }
import ./helpers { cabin, open_game, portions, result, title }

with test_tabs

test "a whole breakfast can be played from the keyboard" {
  set_time_limit(120s)
  tab = open_game()
  tab.press("s")
  wait(7.25s)
  tab.press("space")
  expect portions(tab) == [60, 60]
  tab.press("s")
  wait(1s)
  expect result(tab) == ["A perfect pour!", "Nobody was shortchanged.", "Total error: 0 drops"]
  tab.press("space")
  expect title(tab) == "By eye" and tab.is_focused(cabin)
  tab.press("n")
  expect title(tab) == "Unclipped"
}

test "after a click on a button, Space snips and doesn't press that button again" {
  set_time_limit(120s)
  tab = open_game()
  tab.click("Half and half, 0 of 3 stars")
  wait(4s)
  tab.press("space")
  expect portions(tab).size == 2
  tab.press("r")
  expect portions(tab) == [120] and tab.is_visible("2 snips left")
}

test "holding Space down snips only once" {
  set_time_limit(120s)
  tab = open_game()
  wait(4.4s)
  tab.key_down("space")
  wait(550ms)
  tab.key_repeat("space")
  tab.key_up("space")
  expect tab.is_visible("1 snip left")
}
