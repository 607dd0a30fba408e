import test_tabs { css, wait }
import ./helpers { meter, open_game, portions }

with test_tabs

test "the help pauses the game, and can't be used to snip at leisure" {
  set_time_limit(120s)
  tab = open_game()
  wait(4.4s)
  tab.click("How to play")
  wait(1s)
  tab.press("space")
  expect tab.texts(css("dialog ul li"))[2] == "Everyone is at most 2 drops short"
  tab.click("Back to breakfast")
  expect portions(tab) == [120] and meter(tab) == ["100", "20"]
  tab.press("space")
  expect portions(tab) == [100, 20]
}

test "Space straight after Back to breakfast cuts the juice that was paused" {
  set_time_limit(120s)
  tab = open_game()
  tab.resize(1366, 768)
  wait(6s)
  tab.click("How to play")
  tab.click("Back to breakfast")
  tab.press("space")
  expect portions(tab) == [80, 40]
}

test "the help explains seconds and tours, and gives a tour's keys while on one" {
  set_time_limit(120s)
  tab = open_game()
  tab.click("Tour")
  tab.click("How to play")
  expect tab.is_visible("A tour of duty")
  expect tab.texts(css("dialog ol li"))[4]
    == "Seconds. With portions to spare, one cup gets two. Any two may share any cup, and the smaller is the seconds."
  expect tab.texts(css("dialog dt"))[2..4] == ["Give up", "Next morning"]
}
