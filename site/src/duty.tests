import json
import test_tabs { BrowserTab, becomes_true, wait }
import ./helpers {
  cut_into, on_second_morning, open_game, plates, point_in_cabin, portions, result, resume_tour,
  saved_tour, serve_first_breakfast, serve_on_tour, standing, title, tour_key,
}
import ./rules/blob { Drops }
import ./rules/geometry { point }

with test_tabs

// Leads the loop to where the juice has got to after a second, and cuts it in two.
fn cut_juice(tab: BrowserTab, kept: Logbook) {
  (_, start) = kept.resume() else panic("the tour was dropped")
  place = start.blobs[0].center + start.blobs[0].velocity
  point_in_cabin(tab, place.x, place.y)
  wait(1s)
  tab.press("space")
  expect portions(tab).size == 2
}

test "a reload or another breakfast doesn't undo a snip" {
  set_time_limit(120s)
  tab = open_game()
  tab.click("Tour")
  cut_juice(tab, saved_tour(tab))
  (cut, at_the_snip) = (portions(tab), saved_tour(tab))
  if each(true, false) { tab.reload() } else { tab.click("Half and half, 0 of 3 stars") }
  expect title(tab) == "Half and half" and standing(tab)[0] == "Morning 1 is under way"
  tab.click("Tour")
  expect portions(tab) == cut and tab.is_visible("2 snips left") and saved_tour(tab) == at_the_snip
}

// The first two pieces are about to run into each other.
fn about_to_merge(pieces: [Drops] = [60, 30], snips_left: Size = 2) -> Logbook {
  var cut = cut_into(Logbook { seed: 1 }, pieces, snips_left)
  if edit cut.afloat is some(afloat) {
    afloat.blobs[0].velocity = point(200.0, 0.0)
    afloat.blobs[1].velocity = point(-200.0, 0.0)
  }

  cut
}

test "playing another breakfast doesn't undo a merge, or touch the tour" {
  set_time_limit(120s)
  tab = open_game()
  resume_tour(tab, about_to_merge())
  expect portions(tab) == [60, 30] and tab.is_visible("2 snips left")
  expect becomes_true(3s, () => portions(tab) == [90])
  merged = saved_tour(tab)
  tab.click("Half and half, 0 of 3 stars")
  serve_first_breakfast(tab, 4.4s)
  expect saved_tour(tab) == merged and standing(tab) == ["Morning 1 is under way", "No best yet"]
  tab.click("Tour")
  expect portions(tab) == [90] and tab.is_visible("2 snips left") and tab.is_enabled("Serve")
}

test "a reload doesn't undo the last snip" {
  set_time_limit(120s)
  tab = open_game()
  resume_tour(tab, cut_into(Logbook { seed: 1 }, [30, 24, 36], 1))
  point_in_cabin(tab, 480.0, 150.0)
  wait(450ms)
  tab.press("space")
  expect portions(tab) == [30, 10, 14, 36]
  tab.reload()
  tab.click("Tour")
  expect portions(tab) == [30, 10, 14, 36] and tab.is_visible("0 snips left")
}

test "a reload doesn't undo a merge after the last snip, so nobody has seconds" {
  set_time_limit(120s)
  tab = open_game()
  resume_tour(tab, about_to_merge(pieces: [14, 10, 30, 36], snips_left: 0))
  expect becomes_true(3s, () => portions(tab) == [24, 30, 36])
  tab.reload()
  tab.click("Tour")
  expect portions(tab) == [24, 30, 36] and tab.is_visible("0 snips left")
  tab.press("s")
  wait(1s)
  expect result(tab) == [
    "A perfect pour!",
    "Nobody was shortchanged.",
    "Total error: 0 drops",
    "1 snip carries over",
  ]
}

test "a tour that was saved before there were seconds goes on from where it was" {
  set_time_limit(120s)
  tab = open_game()
  tab.store(:local, tour_key, `{"seed":1,"served":[{"portions":[28,22,34,6],"snips_left":0}]}`)
  tab.reload()
  tab.click("Tour")
  expect plates(tab) == ["Imani wants 32 owed 2", "Kenji wants 26 owed 2", "Sofia wants 38 owed 2"]
  serve_on_tour(tab, [32, 16, 38, 10], 0)
  wait(1s)
  expect tab.is_visible("Kenji had seconds: 10 drops.")
  tab.reload()
  tab.click("Tour")
  expect plates(tab) == ["Imani wants 30", "Kenji wants 24", "Sofia wants 36", "Lars wants 32"]
}

test "a tour that was saved before any two could share a cup goes on from where it was" {
  set_time_limit(120s)
  tab = open_game()
  save = `{"seed":1,"served":[{"portions":[30,24,18,18],"snips_left":0,"allows_seconds":true}]}`
  tab.store(:local, tour_key, save)
  tab.reload()
  tab.click("Tour")
  expect plates(tab)
    == ["Imani wants 18 12 ahead", "Kenji wants 30 owed 6", "Sofia wants 42 owed 6"]
  serve_on_tour(tab, [30, 21, 21, 18], 0)
  wait(1s)
  expect tab.is_visible("A perfect pour!") and tab.is_visible("Sofia had seconds: 21 drops.")
  tab.reload()
  tab.click("Tour")
  expect plates(tab) == ["Imani wants 30", "Kenji wants 24", "Sofia wants 36", "Lars wants 32"]
}

test "one tour can have mornings from all three sets of rules, and each is saved with its own" {
  set_time_limit(120s)
  tab = open_game()
  tab.store(
    :local,
    tour_key,
    `{"seed":5,"served":[{"portions":[28,22,34,6],"snips_left":0},{"portions":[38,26,16,16],"snips_left":0,"allows_seconds":true}]}`,
  )
  tab.reload()
  tab.click("Tour")
  expect title(tab) == "Morning 3" and tab.is_visible("4 snips left")
  expect plates(tab)
    == ["Imani wants 36 owed 6", "Kenji wants 18 6 ahead", "Sofia wants 36", "Lars wants 32"]
  serve_on_tour(tab, [36, 32, 18, 18, 18], 0)
  wait(1s)
  expect tab.is_visible("A perfect pour!") and tab.is_visible("Imani had seconds: 18 drops.")
  tab.reload()
  tab.click("Tour")
  expect title(tab) == "Morning 4" and tab.is_visible("5 snips left")
  expect plates(tab) == ["Imani wants 30", "Kenji wants 24", "Sofia wants 36", "Lars wants 32"]
  expect standing(tab)[1] == "Best: 3 mornings, 7 stars"
  expect tab.stored(:local, tour_key)
    == `{"seed":5,"served":[{"portions":[28,22,34,6],"snips_left":0,"allows_seconds":false,"allows_any_pair":false},{"portions":[38,26,16,16],"snips_left":0,"allows_seconds":true,"allows_any_pair":false},{"portions":[36,32,18,18,18],"snips_left":0,"allows_seconds":true,"allows_any_pair":true}],"has_given_up":false}`
}

test "a morning whose pour is cut short counts, once" {
  set_time_limit(120s)
  tab = open_game()
  tab.click("Tour")
  serve_on_tour(tab, [25, 27, 38], 1)
  wait(100ms)
  expect standing(tab) == ["Morning 1 is under way", "No best yet"]
  if each(true, false) { tab.reload() } else { tab.click("Mystery order") }
  expect standing(tab) == ["Morning 2 is under way", "Best: 1 morning, 2 stars"]
  tab.click("Tour")
  expect title(tab) == "Morning 2" and portions(tab) == [90] and tab.is_visible("4 snips left")
  expect plates(tab)
    == ["Imani wants 33 owed 3", "Kenji wants 23 1 ahead", "Sofia wants 34 2 ahead"]
}

test "a reload during the pour doesn't escape a mutiny" {
  set_time_limit(120s)
  tab = open_game()
  resume_tour(tab, on_second_morning())
  serve_on_tour(tab, [23, 23, 44], 0)
  tab.reload()
  expect standing(tab) == ["Play until the crew mutiny", "Best: 1 morning, 2 stars"]
  tab.click("Tour")
  expect title(tab) == "Morning 1"
}

test "a saved tour that's damaged is dropped, and the scores are kept" {
  set_time_limit(120s)
  tab = open_game()
  tab.store(:local, "juice-in-orbit.scores", `{"best":{"halves":{"stars":2,"error":8}}}`)
  tab.click("Tour")
  serve_on_tour(tab, [25, 27, 38], 1)
  for damaged in [json.encode(cut_into(saved_tour(tab), [61, 30], 3)), "\{", `{"seed":"one"}`] {
    tab.store(:local, tour_key, damaged)
    tab.reload()
    expect standing(tab) == ["Play until the crew mutiny", "Best: 1 morning, 2 stars"]
    tab.click("Tour")
    expect title(tab) == "Morning 1" and portions(tab) == [90] and tab.is_visible("3 snips left")
    expect standing(tab)[1] == "Best: 1 morning, 2 stars" and tab.is_visible("2 of 24 stars")
  }
}

test "a tour goes on while the browser's storage is full" {
  set_time_limit(120s)
  tab = open_game()
  resume_tour(tab, cut_into(Logbook { seed: 1 }, [25, 27, 38], 1))
  tab.set_storage_full(true)
  wait(100ms)
  tab.press("space")
  tab.press("s")
  wait(1s)
  tab.press("n")
  expect title(tab) == "Morning 2"
  cut_juice(tab, on_second_morning())
  cut = portions(tab)
  tab.press("n")
  tab.click("Half and half, 0 of 3 stars")
  tab.click("Tour")
  expect title(tab) == "Morning 2" and portions(tab) == cut
  expect standing(tab) == ["Morning 2 is under way", "Best: 1 morning, 2 stars"]
}

test "of two tabs on one morning, only the first to serve counts" {
  set_time_limit(120s)
  first = open_game()
  resume_tour(first, cut_into(Logbook { seed: 1 }, [25, 27, 38], 1))
  second = open_game()
  second.click("Tour")
  expect portions(second) == [25, 27, 38]
  for tab in [first, second] { tab.press("s") }
  wait(1s)
  expect saved_tour(first) == on_second_morning() and first.is_visible("1 snip carries over")
  expect title(second) == "Half and half"
  expect standing(second) == ["Morning 2 is under way", "Best: 1 morning, 2 stars"]
  second.click("Tour")
  first.press("n")
  expect title(first) == "Morning 2" and title(second) == "Morning 2"
}

type Move = snip | merge | serve

test "a tab that hasn't heard of another's moves can't undo them" {
  set_time_limit(120s)
  tab = open_game()
  resume_tour(tab, about_to_merge())
  tab.store(:local, tour_key, json.encode(on_second_morning()), is_heard: false)
  wait(100ms)
  expect title(tab) == "Morning 1"
  match each(Move.all) {
    :snip => tab.press("space")
    :merge => wait(3s)
    :serve => tab.press("s")
  }

  expect title(tab) == "Half and half" and saved_tour(tab) == on_second_morning()
  expect tab.stored(:local, "juice-in-orbit.scores") is none
  tab.click("Tour")
  expect title(tab) == "Morning 2"
}
