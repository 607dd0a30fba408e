// Leads the loop by mouse, by finger or by the arrow keys, and tells a tap on the cabin from a
// drag.
import ./art/paint { scene_width, wall }
import ./game
import ./rules/geometry { Point, point }
import ./snipping

// A finger is tapping, and not dragging, if it stays within this many pixels and lifts this soon.
const tap_slop = 8.0
const longest_tap_seconds = 0.4

// How fast the arrow keys lead the loop, in the cabin's units a second.
const key_speed = 340.0

data Finger { id: Int, last_place: Point, is_tap: Bool, seconds_down: F64 = 0.0 }

var finger: Finger? = none
var held_arrows = Set<Text>()

fn place_of(event: PointerEvent) -> Point { point(event.x, event.y) }

fn units_per_pixel(event: PointerEvent) -> F64 { scene_width / event.width }

fn is_mouse(event: PointerEvent) -> Bool { not event.touch and not event.pen }

// A press snips at once, unless it's a finger that may be about to drag the loop. That snips when
// it lifts, and the game waits for it, so the outline is still the one that it landed on. A second
// finger doesn't have to wait.
pub fn press(event: PointerEvent) {
  if event.button != 0 { return }
  if is_mouse(event) or game.breakfast.rigging == :clipped {
    snipping.by_pointer()
  } else if edit @finger is some(first) {
    first.is_tap = false
    snipping.by_pointer()
  } else {
    @finger = Finger { id: event.id, last_place: place_of(event), is_tap: snipping.can_begin_tap() }
  }
}

// The loop comes to a mouse. A finger would hide it, so that pushes it along from anywhere.
pub fn move(event: PointerEvent) {
  if is_mouse(event) {
    game.lead_loop_to(place_of(event) * units_per_pixel(event) - point(wall, wall))
    return
  }

  held = @finger else return
  step = place_of(event) - held.last_place
  if held.id != event.id or (held.is_tap and step.length() < tap_slop) { return }
  game.nudge_loop(step * units_per_pixel(event))
  @finger = Finger { id: event.id, last_place: place_of(event), is_tap: false }
}

// Counts a frame's time against the finger, and returns whether that may still be a tap.
pub fn waits_for_tap(seconds: F64) -> Bool {
  edit held = @finger else return false
  held.seconds_down += seconds
  if held.seconds_down > longest_tap_seconds { held.is_tap = false }
  held.is_tap
}

pub fn lift(event: PointerEvent) {
  if @finger is some(held) and held.id == event.id and held.is_tap { snipping.by_pointer() }
  cancel(event)
}

pub fn cancel(event: PointerEvent) {
  if @finger?.id == event.id { @finger = none }
}

pub fn key_down(event: KeyEvent) {
  // With Alt or Command, an arrow is the browser's Back or Forward.
  if not event.key.starts_with("Arrow") or event.alt or event.meta { return }
  event.prevent_default()
  @held_arrows.add(event.key)
}

pub fn key_up(event: KeyEvent) { @held_arrows.swap_remove(event.key) }

pub fn let_go() {
  @held_arrows = Set<Text>()
  @finger = none
}

// A key that's let go in another window is never reported.
task let_go_when_away {
  loop {
    await Window.wait_for(["blur"])
    let_go()
  }
}

pub fn follow_keys(seconds: F64) {
  direction = point(pull("ArrowRight") - pull("ArrowLeft"), pull("ArrowDown") - pull("ArrowUp"))
  if direction.normalize() is some(unit) { game.nudge_loop(unit * (key_speed * seconds)) }
}

fn pull(key: Str) -> F64 {
  if @held_arrows.has(key) { 1.0 } else { 0.0 }
}
