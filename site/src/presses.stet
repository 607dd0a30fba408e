// Decides which clicks and taps press a button.
import browser
import ./rules/geometry { Point, point }

const double_click_time = 500ms

// A finger that goes further than this many pixels is swiping, as it is for the browser.
const swipe_distance = 15.0

// `clicks` counts those in a row. It's 0 for a key or a screen reader.
pub data Press { clicks: Int, began: MonotonicTime }

pub fn Press.is_by_pointer(self) -> Bool { @clicks > 0 }

// Whether this could be the second of a double click, whose first came at `first`.
pub fn Press.is_soon_after(self, first: MonotonicTime?) -> Bool {
  @is_by_pointer() and is_soon_after(@began, first)
}

pub fn is_soon_after(moment: MonotonicTime, first: MonotonicTime?) -> Bool {
  first is some(time) and moment < time + double_click_time
}

// When the latest pointer went down, and whether it was a finger that joined another.
var last_began: MonotonicTime? = none
var has_company = false

pub fn note_pointer(down: PointerEvent) {
  @last_began = Clock.monotonic()
  is_first = browser.event_of(down.handle)?.as<browser.PointerEvent>()?.is_primary else true
  @has_company = down.touch and not is_first
}

// The browser doesn't count the taps that it sends no click for.
var last_tap: MonotonicTime? = none

fn count_tap(began: MonotonicTime) -> Press {
  clicks = if is_soon_after(began, @last_tap) { 2 } else { 1 }
  @last_tap = Clock.monotonic()
  Press { clicks, began }
}

data Finger { id: Int, landed_at: Point, began: MonotonicTime }

// Most browsers send no click for a tap while another finger is down, so this answers that tap
// itself, and ignores any click that does come of it.
pub view Button(children: view(), disabled: Bool = false, on.press: Press, ...button) {
  var finger: Finger? = none

  fn land(down: PointerEvent) {
    landed_at = point(down.client_x, down.client_y)
    @finger = Finger { id: down.id, landed_at, began: Clock.monotonic() }
  }

  // An `on.pointermove` would capture the mouse, which then couldn't back out of a click.
  fn watch_for_swipes(element: HTMLElement) {
    element.on_pointermove(move => {
      held = @finger else return
      distance = (point(move.client_x, move.client_y) - held.landed_at).length()
      if move.pointer_id == held.id and distance > swipe_distance { @finger = none }
    })
  }

  fn lift(up: PointerEvent) {
    held = @finger else return
    if held.id != up.id { return }
    @finger = none
    if disabled or not up.touch or not @has_company { return }
    on.press(count_tap(held.began))
  }

  fn click(clicks: Int) {
    if clicks > 0 and @has_company { return }

    // Some screen readers click with no pointer.
    on.press(Press { clicks, began: @last_began.take() else Clock.monotonic() })
  }

  <button
    disabled={disabled}
    on.mount={watch_for_swipes(element)}
    on.pointerdown={land(event)}
    on.pointerup={lift(event)}
    on.click={click(event.click_count)}
    ...
  >
    children()
  </button>
}
