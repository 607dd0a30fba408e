// The loop of thread. It's seen from the side, so it cuts along a short straight line.
import json { Json }
import ./blob { Blob, inside_cabin, is_in_cabin }
import ./geometry { Line, Point, crossings, heading }

// Half the length of the line that the open loop cuts along.
pub const loop_radius = 170.0

// A loop that has snapped shut takes this long to open, so a double click makes only one cut.
pub const reopening_seconds = 0.5

// How long the loop takes to cover about two thirds of the way to where it's being led.
const lag_seconds = 0.12

// A clipped loop stays upright where it is. A loose one can be led, and leans the other way after
// each snap, so that the pieces of two cuts fly off on different paths. A spinning one can be led
// too, and never stops turning.
pub type Rigging = clipped | loose | spinning
pub Rigging is Json

const loose_lean = 0.55
const spin_rate = 0.45

pub type Loop {
  pub readonly rigging: Rigging,
  pub readonly center: Point,
  pub readonly angle: F64,
  pub readonly goal: Point,
  pub readonly seconds_until_open: F64 = 0.0,
  resting_angle: F64,
}

pub Loop is Json

pub fn Loop.new(rigging: Rigging, center: Point) -> Loop {
  angle = if rigging == :loose { loose_lean } else { 0.0 }
  Loop { rigging, center, angle, goal: center, resting_angle: angle }
}

// Whether a loop that was saved could have come from play.
pub fn Loop.is_possible(self) -> Bool {
  is_in_cabin(@center)
    and is_in_cabin(@goal)
    and 0.0 <= @seconds_until_open <= reopening_seconds
    and (@resting_angle - @angle).abs() < 3.0 * loose_lean
    and (@rigging != :loose or @resting_angle.abs() == loose_lean)
}

pub fn Loop.line(self) -> Line { Line { through: @center, normal: heading(@angle) } }

pub fn Loop.is_open(self) -> Bool { @seconds_until_open <= 0.0 }

pub fn Loop.snap(edit self) {
  @seconds_until_open = reopening_seconds
  if @rigging == :loose { @resting_angle = -@resting_angle }
}

// The loop only moves in `advance`, so a press always cuts where the loop was last drawn.
pub fn Loop.lead_to(edit self, place: Point) {
  if @rigging != :clipped { @goal = inside_cabin(place, 0.0) }
}

pub fn Loop.advance(edit self, seconds: F64) {
  if @rigging == :spinning { @resting_angle += spin_rate * seconds }
  caught_up = 1.0 - (-seconds / lag_seconds).exp()
  @center += (@goal - @center) * caught_up
  @angle += (@resting_angle - @angle) * caught_up
  @seconds_until_open = max(@seconds_until_open - seconds, 0.0)
}

// Whether the blob is passing through the loop, with the thread all the way round it.
pub fn Loop.rings(self, blob: Blob) -> Bool {
  edges = crossings(blob.outline(), @line())
  not edges.is_empty() and edges.all(edge => (edge - @center).length() <= loop_radius)
}
