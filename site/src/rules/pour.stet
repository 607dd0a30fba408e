// The short show after Serve is pressed, in which each portion flies to its cup.
import ./blob { Blob }
import ./cabin { Cabin }
import ./serving { Serving, serve }

const flying_seconds = 0.9
const filling_seconds = 0.35

// A portion that's left over has no cup.
pub data Flight { blob: Blob, cup: Int? }

pub type Pour {
  pub readonly serving: Serving,
  pub readonly flights: List<Flight>,
  seconds: F64 = 0.0,
}

pub fn Pour.new(cabin: Cabin, cups: [Size], owed: [Int] = []) -> Pour {
  require owed.size <= cups.size

  // What's served and what flies are both the juice that was afloat.
  claim result.serving == serve(cabin.portions(), cups, owed)
  claim identical(result.flights.map(flight => flight.blob), cabin.blobs)
  claim result.serving.drinks.sum(drink => drink.got) + result.serving.leftovers.sum()
    == cabin.total_drops

  // Each cup is flown just what its drink holds, as one portion or none.
  claim every flight in result.flights {
    if flight.cup is some(cup) {
      0 <= cup < cups.size and flight.blob.drops == result.serving.drinks[cup].got
    }
  }

  claim every cup, drink in result.serving.drinks {
    result.flights.count(flight => flight.cup == cup) == (if drink.got > 0 { 1 } else { 0 })
  }

  serving = serve(cabin.portions(), cups, owed)
  var flights = cabin.blobs.map(blob => Flight { blob, cup: none })
  spec amounts = serving.drinks.map(drink => drink.got)
  prove without_a_cup(flights) == cabin.portions()
  for cup, drink in serving.drinks {
    // There are enough portions of each size for the cups that are still to come.
    invariant every drops: Size {
      if drops > 0 {
        amounts[cup..].count_of(drops) <= without_a_cup(flights).count_of(drops)
      }
    }

    invariant every i, other in serving.drinks {
      flights.count(flight => flight.cup == i) == (if i < cup and other.got > 0 { 1 } else { 0 })
    }

    prove amounts[cup..].count_of(drink.got) > 0
    prove if drink.got > 0 { without_a_cup(flights).has(drink.got) }

    // Portions of the same size are as good as each other. An empty cup finds none.
    at = flights.find_where(flight => flight.cup is none and flight.blob.drops == drink.got)
      else continue
    flights[at].cup = cup
  }

  Pour { serving, flights }
}

// The drops in each flight that has no cup yet, and 0 for the others.
spec fn without_a_cup(flights: [Flight]) -> [Size] {
  flights.map(flight => if flight.cup is none { Size(flight.blob.drops) } else { Size(0) })
}

pub fn Pour.advance(edit self, seconds: F64) {
  claim @serving == old @serving
  claim @flights.map(flight => (flight.blob.drops, flight.cup))
    == (old @flights).map(flight => (flight.blob.drops, flight.cup))

  @seconds += seconds
  for edit flight in @flights { flight.blob.wobble.advance(seconds, flight.blob.drops, 1.0) }
}

// These two run from 0 to 1, one after the other.
pub fn Pour.flown(self) -> F64 { min(@seconds / flying_seconds, 1.0) }

pub fn Pour.filled(self) -> F64 {
  ((@seconds - flying_seconds) / filling_seconds).clamp(0.0, 1.0)
}

pub fn Pour.has_landed(self) -> Bool { @seconds >= flying_seconds }
