import test_tabs
import ./helpers { cabin, open_game }

with test_tabs

test "nothing that someone does at random breaks the page" {
  set_time_limit(240s)
  tab = open_game()
  tab.run_random_steps(30)
  expect tab.is_visible(cabin)
}
