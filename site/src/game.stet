// The game's state, and what the player can do to it.
import ./rules/breakfast { Breakfast, menu }
import ./rules/geometry { Point }

pub var breakfast: Breakfast = menu[0]
pub var cabin = menu[0].set_out()

// How long the page has been playing, which drives the scenery.
pub var seconds = 0.0

pub fn start_over() { @cabin = @breakfast.set_out() }

pub fn advance(elapsed: F64) {
  @seconds += elapsed
  _ = @cabin.advance(elapsed)
}

pub fn lead_loop_to(place: Point) { @cabin.lead_loop_to(place) }

pub fn snip() { @cabin.snip() }
