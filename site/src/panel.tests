import test_tabs { BrowserTab, wait }
import ./helpers { cabin, open_on_phone, pixel, portions }

with test_tabs

fn tap_with_other_thumb(tab: BrowserTab, button: Str) {
  tab.finger_down(button, 20.0, 15.0, finger: 2)
  tab.finger_up(finger: 2)
}

test "one thumb snips and serves while the other leads the loop" {
  set_time_limit(120s)
  (width, height) = each((844, 390), (390, 844))
  tab = open_on_phone(width, height)
  tab.press_in("Unclipped, 0 of 3 stars", "enter")
  (from_x, from_y) = pixel(tab, 800.0, 450.0)
  (to_x, to_y) = pixel(tab, 650.0, 410.0)
  tab.finger_down(cabin, from_x, from_y)
  tab.finger_move(cabin, to_x, to_y)
  wait(1s)
  tap_with_other_thumb(tab, "Snip")
  expect portions(tab).size == 2
  tap_with_other_thumb(tab, "Serve")
  expect tab.is_visible("Pouring…")
}
