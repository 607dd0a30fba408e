import test_tabs { css, wait }
import ./gestures { WayToSnip, snip_by }
import ./helpers { cabin, meter, open_game, portions }
import ./rules/breakfast { menu }
import ./twins { full_house_after, open_twins }

with test_tabs

test "every kind of press makes one cut, of the juice as it was when the press began" {
  set_time_limit(240s)
  (position, frames) = each((1, 100), (6, 50))
  var twins = open_twins(position)
  twins.tab.resize(800, 520)  // No pixels are read, and a small window is quicker.
  for way in WayToSnip.all {
    twins.play(frames)
    twins.cabin.snip()
    expect twins.cabin.blobs.size == 2
    snip_by(twins.tab, way, time: 250ms)
    expect (way, portions(twins.tab)) == (way, twins.cabin.portions().map(drops => Int(drops)))
    expect twins.tab.count(css(".snips .spent")) == 1
    twins.tab.press("r")
    twins.cabin = menu[position].set_out()
  }
}

test "the Snip button cuts as it goes down, and not again as it comes up" {
  set_time_limit(120s)
  tab = open_game()
  wait(6s)
  tab.hover("Snip")
  tab.pointer_down()
  expect tab.name_of(cabin) == "Juice afloat: 80 and 40 drops"
  wait(600ms)
  tab.pointer_up()
  expect tab.is_visible("1 snip left")
  expect tab.is_visible("2 portions for 2 cups. Serve them before they meet!")
}

test "Space on the Snip button cuts what the meter showed as the key went down" {
  set_time_limit(120s)
  tab = open_game()
  tab.focus("Snip")
  wait(6s)
  expect meter(tab) == ["80", "40"]
  tab.key_down("space")
  wait(150ms)
  tab.key_up("space")
  expect portions(tab) == [80, 40] and tab.is_visible("1 snip left")
}

test "a double click makes one cut, and a right click makes none" {
  set_time_limit(120s)
  tab = open_game()
  wait(5s)
  tab.right_click(cabin)
  expect portions(tab) == [120]
  tab.click(cabin)
  wait(200ms)
  tab.click(cabin)
  expect portions(tab) == [94, 26]
}

test "a press still cuts with six portions afloat, and on the last snip" {
  set_time_limit(120s)
  var twins = full_house_after(5)
  expect portions(twins.tab).size == 6 and twins.tab.is_visible("2 snips left")
  twins.halve_biggest()
  expect portions(twins.tab).size == 7 and twins.tab.is_visible("1 snip left")
  twins.halve_biggest()
  expect portions(twins.tab).size == 8 and twins.tab.is_visible("0 snips left")
}
