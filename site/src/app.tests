import test_tabs { BrowserTab, css, wait }
import ./helpers { cabin, meter, open_game, plates, result }

with test_tabs

test "a press cuts the juice as the meter says, and spends a snip" {
  tab = open_game()
  expect tab.name_of(cabin) == "Juice afloat: 120 drops" and tab.is_visible("2 snips left")
  wait(5s)
  [left, right] = meter(tab) else panic("the juice isn't in the loop")
  tab.click(cabin)
  expect tab.name_of(cabin) == "Juice afloat: {left} and {right} drops"
  expect tab.is_visible("1 snip left")
}

// Counts the painted points of a grid on each side of the clipped loop, which is down the middle
// of the canvas. Only the juice is opaque there, apart from the thin thread.
fn painted_share_on_left(tab: BrowserTab) -> F64 {
  box = tab.bounding_box(cabin)
  unit = box.width / 1060.0
  var left = 0, all = 0
  for i in 0..1200 {
    across = ((F64(i) * 0.618034).floor_mod(1.0) - 0.5) * 320.0
    down = 175.0 + F64(i) * 270.0 / 1200.0
    color = tab.color_at(cabin, box.width / 2.0 + across * unit, down * unit)
    if color.a < 250 or color.r < 100 { continue }
    all += 1
    if across < 0.0 { left += 1 }
  }

  F64(left) / F64(all)
}

test "a cut divides the juice as it was painted at the press" {
  set_time_limit(120s)
  tab = open_game()
  wait(6s)
  seen = painted_share_on_left(tab) * 120.0
  tab.click(cabin)
  left = (tab.name_of(cabin).words().list()[2].to_float()) else panic("there's no number")
  expect left > 70.0 and left.is_near(seen, 1.5)
}

test "serving shows who got what, once the juice has landed" {
  tab = open_game()
  expect tab.is_disabled("Serve")
  wait(6s)
  tab.click(cabin)
  expect tab.name_of(cabin) == "Juice afloat: 80 and 40 drops"
  tab.click("Serve")
  expect plates(tab) == ["Imani wants 60", "Kenji wants 60"]
  wait(1s)
  expect plates(tab) == ["Imani 80 of 60 20 over", "Kenji 40 of 60 20 short"]
  expect result(tab)
    == ["Mutiny at breakfast", "Kenji was shortchanged by 20 drops.", "Total error: 40 drops"]
  expect tab.is_visible(css(".result [aria-label='0 of 3 stars']"))
  expect tab.is_visible("For a star, everyone needs a drink that's at most 9 drops short.")
}

test "the Snip button cuts as it goes down, and not again as it comes up" {
  tab = open_game()
  wait(6s)
  tab.hover("Snip")
  tab.pointer_down()
  expect tab.name_of(cabin) == "Juice afloat: 80 and 40 drops"
  wait(600ms)
  tab.pointer_up()
  expect tab.is_visible("1 snip left")
  expect tab.is_visible("2 portions for 2 cups. Serve them before they meet!")
}

test "the largest crew and the buttons fit on a phone, either way up" {
  tab = open_game()
  tab.click("Full house, 0 of 3 stars")
  for (width, height) in [(360, 700), (800, 380)] {
    tab.resize(width, height)
    expect not tab.overflows_horizontally(css("html, .plates li"))
    serve = tab.bounding_box("Serve")
    expect tab.bounding_box(cabin).y >= 0.0 and serve.y + serve.height <= F64(height)
  }
}
