import test_tabs { wait }
import ./helpers { cabin, open_game, portions }

// Like a browser, this plays nothing until it has been woken.
shared type FakeSpeaker { is_awake: Bool = false, heard: List<Tone> = [] }

FakeSpeaker is Speaker {
  fn wake(edit self) { @is_awake = true }

  fn play(edit self, tone: Tone) {
    if @is_awake { @heard.push(tone) }
  }
}

with test_tabs, Speaker = FakeSpeaker {}

// The pitch at which each tone so far began.
fn pitches() -> List<Int> {
  Speaker.heard.map(tone => tone.from.round().to_int_clamped())
}

test "a snip twangs, and then each piece rings" {
  set_time_limit(120s)
  tab = open_game()
  wait(6s)
  tab.click(cabin)
  expect portions(tab) == [80, 40] and pitches() == [1900, 262, 362]
}

test "a first click on Snip sounds like any other snip, unless the sound was turned off" {
  set_time_limit(120s)
  was_turned_off = each(false, true)
  tab = open_game()
  tab.store(:local, "juice-in-orbit.muted", "{was_turned_off}")
  tab.reload()
  wait(6s)
  tab.click("Snip")
  expect portions(tab) == [80, 40]
  expect pitches() == if was_turned_off { [] } else { [1900, 262, 362] }
}
