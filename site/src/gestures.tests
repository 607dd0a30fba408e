// The ways in which a test presses, snips and scrolls.
import test_tabs { BrowserTab, css, wait }
import ./helpers { cabin }

// Puts a finger on the target, and lifts it after `meanwhile`.
pub fn touch(tab: BrowserTab, target: Str, finger: Int, meanwhile: fn()) {
  tab.finger_down(target, 20.0, 15.0, finger: finger)
  meanwhile()
  tab.finger_up(finger: finger)
}

// The other thumb presses while a first one rests on the page's title.
pub type Pointer = mouse | finger | other_thumb

// Presses the target, and lets go after `time`.
pub fn press_with(tab: BrowserTab, pointer: Pointer, target: Str, time: Duration = 0ms) {
  match pointer {
    :mouse => {
      tab.hover(target)
      tab.pointer_down()
      wait(time)
      tab.pointer_up()
    }
    :finger => touch(tab, target, 1, () => wait(time))
    :other_thumb => touch(tab, css("h1"), 1, () => touch(tab, target, 2, () => wait(time)))
  }
}

// The key repeats once before it's let go.
fn hold_key(tab: BrowserTab, key: Str, target: Str, time: Duration) {
  tab.focus(target)
  tab.key_down(key)
  wait(time)
  tab.key_repeat(key)
  tab.key_up(key)
}

pub type WayToSnip =
  | mouse
  | finger
  | second_finger
  | space
  | mouse_on_button
  | finger_on_button
  | space_on_button
  | enter_on_button
  | screen_reader

pub const clicks_and_taps: List<WayToSnip> = [
  :mouse, :finger, :second_finger, :mouse_on_button, :finger_on_button,
]

// Presses to snip, and lets go after `time`.
pub fn snip_by(tab: BrowserTab, way: WayToSnip, time: Duration = 0ms) {
  match way {
    :mouse => press_with(tab, :mouse, cabin, time: time)
    :finger => press_with(tab, :finger, cabin, time: time)
    :second_finger => touch(tab, cabin, 1, () => touch(tab, cabin, 2, () => wait(time)))
    :space => hold_key(tab, "space", cabin, time)
    :mouse_on_button => press_with(tab, :mouse, "Snip", time: time)
    :finger_on_button => press_with(tab, :finger, "Snip", time: time)
    :space_on_button => hold_key(tab, "space", "Snip", time)
    :enter_on_button => hold_key(tab, "enter", "Snip", time)
    // Its click has a count of 0.
    :screen_reader => tab.fire_event("Snip", "click", detail: "0")
  }
}

pub fn click_here(tab: BrowserTab) {
  tab.pointer_down()
  tab.pointer_up()
}

// Opens the help, and closes it by a click outside it, over this button.
pub fn close_help_over(tab: BrowserTab, button: Str) {
  under = tab.bounding_box(button)
  tab.click("How to play")
  help = tab.bounding_box(css("dialog"))
  tab.point_at(css("dialog"), under.x + under.width - 5.0 - help.x, under.y + 10.0 - help.y)
  click_here(tab)
  expect tab.count(css("dialog")) == 0
}

// Turns the wheel over a part of the panel, as a swipe would.
pub fn scroll_to_bottom(tab: BrowserTab) { tab.scroll_by(css("aside h2:not(nav h2)"), 0.0, 2000.0) }
