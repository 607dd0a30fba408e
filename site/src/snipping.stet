// The Snip button, and what a click or a tap does on it or on the cabin. A snip is all timing, so
// it comes as the press begins.
import icons { Icon }
import ./game
import ./half_second

pub fn by_pointer() {
  if not half_second.is_running() { game.snip() }
}

// Whether a finger that lands on the cabin now may snip when it lifts.
pub fn can_begin_tap() -> Bool {
  game.is_playing and game.cabin.can_snip() and not half_second.is_running()
}

// A click only comes when the button is let go, which is too late for a snip. One with no count
// comes from a screen reader.
pub view SnipButton(...button) {
  // Left to the browser, Space would press the button as it came up.
  fn key_down(event: KeyEvent) {
    if event.key != " " and event.key != "Enter" { return }
    event.prevent_default()
    if not event.repeat { game.snip() }
  }

  <button
    disabled={not game.is_playing or game.cabin.snips_left == 0}
    on.pointerdown={if event.button == 0 { by_pointer() }}
    on.keydown={key_down(event)}
    on.click={if event.click_count == 0 { by_pointer() }}
    ...
  >
    <Icon name={icons.scissors}/>"Snip"
  </button>
}
