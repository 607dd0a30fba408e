import test_tabs { css, wait }
import ./gestures { click_here }
import ./helpers {
  cabin, meter, open_game, open_unclipped, plates, point_in_cabin, portions, result,
}

with test_tabs

test "a press cuts the juice as the meter says, and spends a snip" {
  set_time_limit(120s)
  tab = open_game()
  expect tab.name_of(cabin) == "Juice afloat: 120 drops" and tab.is_visible("2 snips left")
  wait(5s)
  [left, right] = meter(tab) else panic("the juice isn't in the loop")
  tab.click(cabin)
  expect tab.name_of(cabin) == "Juice afloat: {left} and {right} drops"
  expect tab.is_visible("1 snip left")
}

test "serving shows who got what, once the juice has landed" {
  set_time_limit(120s)
  tab = open_game()
  expect tab.is_disabled("Serve")
  wait(6s)
  tab.click(cabin)
  expect tab.name_of(cabin) == "Juice afloat: 80 and 40 drops"
  tab.click("Serve")
  expect plates(tab) == ["Imani wants 60", "Kenji wants 60"]
  wait(1s)
  expect plates(tab) == ["Imani 80 of 60 20 over", "Kenji 40 of 60 20 short"]
  expect result(tab)
    == ["Mutiny at breakfast", "Kenji was shortchanged by 20 drops.", "Total error: 40 drops"]
  expect tab.is_visible(css(".result [aria-label='0 of 3 stars']"))
  expect tab.is_visible("For a star, everyone needs a drink that's at most 9 drops short.")
}

test "serving too few portions leaves someone with nothing" {
  set_time_limit(120s)
  tab = open_unclipped()
  point_in_cabin(tab, 350.0, 240.0)
  wait(1s)
  click_here(tab)
  tab.click("Serve")
  wait(1s)
  expect plates(tab)[2] == "Kenji 0 of 40 nothing!"
  expect result(tab)[1..] == ["Kenji was shortchanged by 40 drops.", "Total error: 80 drops"]
}

test "pieces that aren't served in time merge again, and the snip stays spent" {
  set_time_limit(120s)
  tab = open_game()
  wait(4.4s)
  tab.click(cabin)
  expect portions(tab) == [100, 20]
  wait(17s)
  expect portions(tab) == [120] and tab.is_visible("1 snip left")
  expect tab.is_visible("1 portion for 2 cups. Keep snipping.")
}

test "once the juice is served, it can't be snipped or served again" {
  set_time_limit(120s)
  tab = open_game()
  wait(5s)
  tab.click(cabin)
  wait(600ms)
  tab.press("s")
  tab.click(cabin)
  wait(600ms)
  tab.press("s")
  wait(400ms)
  expect tab.is_visible("1 snip left") and result(tab)[2] == "Total error: 68 drops"
}
