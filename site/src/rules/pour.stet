// The short show after Serve is pressed, in which each portion flies to its cup.
import ./blob { Blob }
import ./cabin { Cabin }
import ./serving { Serving, serve }

const flying_seconds = 0.9
const filling_seconds = 0.35

// A portion that's left over has no cup.
pub data Flight { blob: Blob, cup: Int? }

pub type Pour {
  pub readonly serving: Serving,
  pub readonly flights: List<Flight>,
  seconds: F64 = 0.0,
}

pub fn Pour.new(cabin: Cabin, cups: [Size]) -> Pour {
  serving = serve(cabin.portions(), cups)
  var flights = cabin.blobs.map(blob => Flight { blob, cup: none })
  for cup, drink in serving.drinks {
    // Portions of the same size are as good as each other. An empty cup finds none.
    at = flights.find_where(flight => flight.cup is none and flight.blob.drops == drink.got)
      else continue
    flights[at].cup = cup
  }

  Pour { serving, flights }
}

pub fn Pour.advance(edit self, seconds: F64) {
  @seconds += seconds
  for edit flight in @flights { flight.blob.wobble.advance(seconds, flight.blob.drops, 1.0) }
}

// These two run from 0 to 1, one after the other.
pub fn Pour.flown(self) -> F64 { min(@seconds / flying_seconds, 1.0) }

pub fn Pour.filled(self) -> F64 {
  ((@seconds - flying_seconds) / filling_seconds).clamp(0.0, 1.0)
}

pub fn Pour.has_landed(self) -> Bool { @seconds >= flying_seconds }
