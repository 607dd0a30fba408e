// The game's state, and what the player can do to it.
import ./rules/breakfast { Breakfast, menu }
import ./rules/geometry { Point }
import ./rules/pour { Pour }
import ./rules/serving { Serving }

pub var breakfast: Breakfast = menu[0]
pub var cabin = menu[0].set_out()

// Once the juice has been served, the cabin stands still and this plays in its place.
pub var pour: Pour? = none

// How long the page has been playing, which drives the scenery.
pub var seconds = 0.0

pub live is_playing = @pour is none
pub live can_serve = @is_playing and @cabin.snips_left < @breakfast.snips

// Who got what is kept back until the juice has reached the cups.
pub live outcome: Serving? = if @pour is some(pour) and pour.has_landed() {
  pour.serving
} else {
  none
}

pub fn start_over() {
  @cabin = @breakfast.set_out()
  @pour = none
}

pub fn advance(elapsed: F64) {
  @seconds += elapsed
  if edit @pour is some(pour) { pour.advance(elapsed) } else { _ = @cabin.advance(elapsed) }
}

pub fn lead_loop_to(place: Point) { @cabin.lead_loop_to(place) }

pub fn snip() {
  if @is_playing { @cabin.snip() }
}

pub fn serve() {
  if @can_serve { @pour = Pour(@cabin, @breakfast.cups()) }
}
