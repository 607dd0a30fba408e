import test_tabs { BrowserTab, css, wait }
import ./gestures { touch }
import ./helpers {
  cabin, closing, cut_into, on_second_morning, open_on_phone, pixel, portions, resume_tour,
  saved_tour, title,
}

with test_tabs

// The first thumb is down already.
fn tap_with_other_thumb(tab: BrowserTab, button: Str) {
  touch(tab, button, 2, () => {})
}

test "one thumb snips and serves while the other leads the loop" {
  set_time_limit(120s)
  (width, height) = each((844, 390), (390, 844))
  tab = open_on_phone(width, height)
  tab.press_in("Unclipped, 0 of 3 stars", "enter")
  (from_x, from_y) = pixel(tab, 800.0, 450.0)
  (to_x, to_y) = pixel(tab, 650.0, 410.0)
  tab.finger_down(cabin, from_x, from_y)
  tab.finger_move(cabin, to_x, to_y)
  wait(1s)
  tap_with_other_thumb(tab, "Snip")
  expect portions(tab).size == 2
  tap_with_other_thumb(tab, "Serve")
  expect tab.is_visible("Pouring…")
}

// What the other thumb does on the cabin, during a tap on a button.
type Company = stays | lifts_first | lands_later

fn tap_in_company(tab: BrowserTab, button: Str, company: Company) {
  if company != :lands_later { tab.finger_down(cabin, 20.0, 20.0) }
  wait(450ms)
  touch(tab, button, 2, () => {
    if company == :lands_later { tab.finger_down(cabin, 20.0, 20.0) }
    wait(450ms)
    if company == :lifts_first { tab.finger_up() }
  })

  if company != :lifts_first { tab.finger_up() }
}

// The second morning, cut just right, on a phone that shows every button.
fn open_morning() -> BrowserTab {
  tab = open_on_phone(390, 1000)
  resume_tour(tab, cut_into(on_second_morning(), [33, 23, 34], 0))
  wait(600ms)
  tab
}

test "a tour's buttons answer a tap once, whatever the other thumb does" {
  set_time_limit(120s)
  company = each(Company.all)
  tab = open_morning()
  tap_in_company(tab, "Serve", company)
  expect tab.is_visible("Pouring…") and saved_tour(tab).served.size == 2
  wait(1s)
  tap_in_company(tab, "Next", company)
  expect title(tab) == "Morning 3" and portions(tab) == [122] and tab.is_visible("5 snips left")
  tap_in_company(tab, "Give up", company)
  tab.press_in("Yes, give up", "enter")
  tap_in_company(tab, "New tour", company)
  expect title(tab) == "Morning 1" and saved_tour(tab).served.is_empty()
}

test "a breakfast's buttons, and the rest of the page's, answer a tap once too" {
  set_time_limit(120s)
  company = each(Company.all)
  tab = open_on_phone(390, 1000)
  tap_in_company(tab, "Fans on full, 0 of 3 stars", company)
  for button in ["Start over", "Try again", "Next"] {
    wait(2.5s)
    tab.press("space")
    expect portions(tab).size == 2
    if button != "Start over" {
      tab.press("s")
      wait(1s)
    }

    tap_in_company(tab, button, company)
    expect (button, portions(tab).size) == (button, 1)
  }

  expect title(tab) == "Full house"
  for (button, heading) in [("Mystery order", "Mystery order"), ("Tour", "Morning 1")] {
    tap_in_company(tab, button, company)
    expect title(tab) == heading
  }

  tap_in_company(tab, "Turn sound off", company)
  expect tab.is_visible("Turn sound on")
  tap_in_company(tab, "How to play", company)
  expect tab.is_visible("A tour of duty")
}

test "the dialogs answer the other thumb, but the second tap of a double tap isn't a yes" {
  set_time_limit(120s)
  tab = open_morning()
  tab.finger_down(cabin, 20.0, 20.0)
  for (opener, closer) in [("How to play", "Back to breakfast"), ("Give up", "Keep going")] {
    tap_with_other_thumb(tab, opener)
    wait(600ms)
    tap_with_other_thumb(tab, closer)
    expect tab.count(css("dialog")) == 0
    wait(600ms)
  }

  tap_with_other_thumb(tab, "Give up")
  wait(200ms)
  tap_with_other_thumb(tab, "Yes, give up")
  expect closing(tab).is_empty()
  wait(600ms)
  tap_with_other_thumb(tab, "Yes, give up")
  expect closing(tab)[0] == "You've given up"
}

type NotATap = swipe | swipe_and_back | interrupted

test "a swipe that starts on Serve, or a touch that's interrupted, serves nothing" {
  set_time_limit(120s)
  (is_thumb_down, gesture) = (each(false, true), each(NotATap.all))
  tab = open_morning()
  if is_thumb_down { tab.finger_down(cabin, 20.0, 20.0) }
  tab.finger_down("Serve", 20.0, 15.0, finger: 2)
  if gesture == :interrupted {
    tab.cancel_touch()
  } else {
    tab.finger_move("Serve", 120.0, 15.0, finger: 2)
    if gesture == :swipe_and_back { tab.finger_move("Serve", 20.0, 15.0, finger: 2) }
    tab.finger_up(finger: 2)
  }

  expect portions(tab) == [33, 23, 34]
  tap_with_other_thumb(tab, "Serve")
  expect tab.is_visible("Pouring…")
}

// A step can't name a disabled button as its target.
fn land_on_disabled(tab: BrowserTab, button: Str) {
  (row, box) = (tab.bounding_box(css(".buttons")), tab.bounding_box(button))
  tab.finger_down(css(".buttons"), box.x - row.x + 20.0, box.y - row.y + 15.0, finger: 2)
}

test "the other thumb can't press a button that's disabled, or one that has come up under it" {
  set_time_limit(120s)
  tab = open_on_phone(390, 1000)
  tab.press_in("Fans on full, 0 of 3 stars", "enter")
  wait(2.5s)
  for key in ["space", "s"] { tab.press(key) }
  tab.finger_down(cabin, 20.0, 20.0)
  land_on_disabled(tab, "Start over")
  tab.finger_up(finger: 2)
  expect tab.is_visible("Pouring…")
  land_on_disabled(tab, "Serve")
  wait(1s)
  tab.finger_up(finger: 2)
  expect tab.is_visible("Mutiny at breakfast")
}
