import test_tabs { BrowserTab, wait }
import ./gestures { WayToSnip, snip_by }
import ./helpers { cabin, open_game, portions }

// Like a browser, this plays nothing until it has been woken.
pub shared data FakeSpeaker { is_awake: Bool = false, heard: List<Tone> = [] }

pub FakeSpeaker is Speaker {
  fn wake(edit self) { @is_awake = true }

  fn play(edit self, tone: Tone) {
    if @is_awake { @heard.push(tone) }
  }
}

with test_tabs, Speaker = FakeSpeaker {}

// The pitch at which each tone so far began.
fn pitches() -> List<Int> {
  Speaker.heard.map(tone => tone.from.round().to_int_clamped())
}

test "a snip twangs, and then each piece rings" {
  set_time_limit(120s)
  tab = open_game()
  wait(6s)
  tab.click(cabin)
  expect portions(tab) == [80, 40] and pitches() == [1900, 262, 362]
}

test "a first click on Snip sounds like any other snip, unless the sound was turned off" {
  set_time_limit(120s)
  was_turned_off = each(false, true)
  tab = open_game()
  tab.store(:local, "juice-in-orbit.muted", "{was_turned_off}")
  tab.reload()
  wait(6s)
  tab.click("Snip")
  expect portions(tab) == [80, 40]
  expect pitches() == if was_turned_off { [] } else { [1900, 262, 362] }
}

// Someone who comes back with a star at the first two breakfasts starts at a loose loop.
fn return_to_unclipped() -> BrowserTab {
  tab = open_game()
  best = `{"best":{"halves":{"stars":1,"error":0},"thirds":{"stars":1,"error":0}}}`
  tab.store(:local, "juice-in-orbit.scores", best)
  tab.reload()
  tab
}

test "the first press of a visit is heard, unless it's a finger that snips as it lands" {
  set_time_limit(120s)
  way = each(WayToSnip.all)
  tab = return_to_unclipped()
  wait(4s)
  snip_by(tab, way)
  expect portions(tab).size == 2

  // A browser allows no sound until a finger lifts.
  expect pitches().size == if way is :second_finger | :finger_on_button { 0 } else { 3 }
}

test "turning the sound off is remembered" {
  set_time_limit(120s)
  tab = open_game()
  tab.click("Turn sound off")
  tab.reload()
  expect tab.is_visible("Turn sound on")
  tab.press("m")
  expect tab.is_visible("Turn sound off")
}
