// The half second in which a click or a tap is taken for the rest of a double click, and ignored.
// Closing a dialog starts one, and opening a breakfast or a morning starts another, since each
// brings something else under the pointer. Keys neither start them nor wait for them.
import ./presses { Button, Press, is_soon_after }

var dialog_closed: MonotonicTime? = none
var breakfast_opened: MonotonicTime? = none

pub fn start_after_dialog() { @dialog_closed = Clock.monotonic() }

// The panel's buttons and the menu's ignore such a press.
pub fn follows_dialog(press: Press) -> Bool { press.is_soon_after(@dialog_closed) }

// Serve ignores this one too, since serving can't be undone.
pub fn follows_opening(press: Press) -> Bool { press.is_soon_after(@breakfast_opened) }

// Whether either is running now, so that no click or tap may snap the loop.
pub fn is_running() -> Bool {
  now = Clock.monotonic()
  is_soon_after(now, @dialog_closed) or is_soon_after(now, @breakfast_opened)
}

// Opens a breakfast or a morning. The page then jumps to the cabin, and brings Snip or Serve under
// the finger.
pub fn open_by(press: Press, open: fn()) {
  if follows_dialog(press) { return }
  open()
  if press.is_by_pointer() { @breakfast_opened = Clock.monotonic() }
}

// A button that opens a breakfast or a morning.
pub view Opener(children: view(), disabled: Bool = false, on.open, ...Button) {
  <Button disabled={disabled} on.press={open_by(value, () => on.open())} ...>children()</Button>
}
