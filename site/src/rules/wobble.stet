// How a weightless drop quivers. Its shape is a circle plus a few standing waves, each with its own
// number of lobes and its own pitch.
import json { Json }
import math { tau }
import ./geometry { heading, point }

// Depths are fractions of the radius. The deepest add up to less than 1, so the outline never
// folds through its own center.
table Mode | lobes: F64 | resting_depth: F64 | deepest: F64 | turn_rate: F64 {
  two      | 2.0        | 0.17               | 0.36         | 0.21
  three    | 3.0        | 0.12               | 0.2          | -0.33
  four     | 4.0        | 0.05               | 0.12         | 0.27
  five     | 5.0        | 0.015              | 0.07         | -0.4
  six      | 6.0        | 0.0                | 0.04         | 0.3
}

Mode is Json

// How long the slowest wave of a single drop takes to swing there and back.
const one_drop_seconds = 0.36

// How long a jolt takes to fade by about two thirds.
const settling_seconds = 1.4

// `facing` is the angle at which one of the lobes points, and `phase` is how far the swing has got.
data Wave { mode: Mode, depth: F64, facing: F64, phase: F64 }
Wave is Json

pub type Wobble { waves: List<Wave> }
pub Wobble is Json

// Whether a wobble that was saved could have come from play. A new one's angles are many turns.
pub fn Wobble.is_possible(self) -> Bool {
  @waves.map(wave => wave.mode) == Mode.all and @waves.all(wave => {
    0.0 <= wave.depth <= wave.mode.deepest and wave.facing.abs() + wave.phase.abs() < 1e9
  })
}

// A settled wobble. Each `variation` starts in a different shape. A `fizz` of 1 is plain juice.
pub fn Wobble.new(variation: Int, fizz: F64) -> Wobble {
  waves = Mode.all.map(mode => {
    offset = F64(variation + 1) * mode.lobes
    Wave { mode, depth: mode.depth_with(fizz), facing: offset * 1.3, phase: offset * offset }
  })

  Wobble { waves }
}

fn Mode.depth_with(self, fizz: F64) -> F64 { min(@resting_depth * fizz, @deepest) }

// This is Rayleigh's law for a drop: the pitch rises with the lobes, and falls with the square root
// of the mass.
fn Mode.swings_per_second(self, drops: Int) -> F64 {
  stiffness = @lobes * (@lobes - 1.0) * (@lobes + 2.0) / 8.0
  (stiffness / F64(drops)).sqrt() / one_drop_seconds
}

pub fn Wobble.advance(edit self, seconds: F64, drops: Int, fizz: F64) {
  settled = 1.0 - (-seconds / settling_seconds).exp()
  for edit wave in @waves {
    wave.phase = (wave.phase + tau * wave.mode.swings_per_second(drops) * seconds).floor_mod(tau)
    wave.facing = (wave.facing + wave.mode.turn_rate * seconds).floor_mod(tau)
    wave.depth += (wave.mode.depth_with(fizz) - wave.depth) * settled
  }
}

// How far the surface is from the center at this angle, where a plain circle has 1.
pub fn Wobble.stretch(self, angle: F64) -> F64 {
  var stretch = 1.0
  for wave in @waves {
    stretch += wave.depth * wave.phase.cos() * (wave.mode.lobes * (angle - wave.facing)).cos()
  }

  stretch
}

// The wobble that starts out closest to a shape, such as half of a ball that's just been cut.
// `reach_at` gives the distance from the shape's center to its edge.
pub fn Wobble.resembling(reach_at: fn(F64) -> F64) -> Wobble {
  samples = 48
  angles = List.filled_by(samples, i => tau * F64(i) / F64(samples))
  reaches = angles.map(angle => reach_at(angle))
  total = max(math.sum(reaches), 0.001)
  waves = Mode.all.map(mode => {
    // This is one term of the shape's Fourier series.
    var term = point(0.0, 0.0)
    for i, angle in angles { term += heading(mode.lobes * angle) * reaches[i] }
    depth = min(2.0 * term.length() / total, mode.deepest)
    Wave { mode, depth, facing: term.y.atan2(term.x) / mode.lobes, phase: 0.0 }
  })

  Wobble { waves }
}
