// Opens and closes the help, and the question about giving up. The game is paused under either.
import ./half_second
import ./presses { Press }
import ./steering

pub type Kind = help | giving_up

var shown = Set<Kind>()

pub fn is_open(kind: Kind) -> Bool { @shown.has(kind) }

pub fn is_any_open() -> Bool { not @shown.is_empty() }

// A dialog doesn't say whether it's being closed by Escape, or by a press outside it. So one that
// closes both ways notes each pointer and key that goes down in it.
var was_pointer_last = false

pub fn note_pointer() { @was_pointer_last = true }

pub fn note_key() { @was_pointer_last = false }

pub fn open(kind: Kind) {
  steering.let_go()
  @was_pointer_last = false
  @shown.add(kind)
}

pub fn close(kind: Kind) { @shown.swap_remove(kind) }

// The game goes on at once, so the focus has to be where Space snips.
pub fn close_and_play_on(kind: Kind) {
  close(kind)
  focus_cabin()
}

action focus_cabin() {
  skip if running

  await next_draw()
  Window.focus("cabin")
}

// Plays on at the player's word. A click or a tap starts the half second, and a key doesn't. That
// goes by `press`, or without one by what was last noted.
pub fn dismiss(kind: Kind, press: Press? = none) {
  is_by_pointer = press?.is_by_pointer() else @was_pointer_last
  if is_by_pointer { half_second.start_after_dialog() }
  close_and_play_on(kind)
}
