// The short show after Serve is pressed, in which each portion flies to its cup.
import ./blob { Blob }
import ./cabin { Cabin }
import ./serving { Serving, serve }

const flying_seconds = 0.9
const filling_seconds = 0.35

// A portion that's left over has no cup.
pub data Flight { blob: Blob, cup: Int? }

pub type Pour {
  pub readonly serving: Serving,
  pub readonly flights: List<Flight>,
  seconds: F64 = 0.0,
}

pub fn Pour.new(cabin: Cabin, cups: [Size], owed: [Int] = []) -> Pour {
  require owed.size <= cups.size

  // What's served and what flies are both the juice that was afloat.
  claim result.serving == serve(cabin.portions(), cups, owed)
  claim identical(result.flights.map(flight => flight.blob), cabin.blobs)
  claim result.serving.drinks.sum(drink => drink.got) + result.serving.leftovers.sum()
    == cabin.total_drops

  // Each cup is flown just what its drink holds, as one portion or none, and any seconds.
  claim every flight in result.flights {
    if flight.cup is some(cup) { 0 <= cup < cups.size }
  }

  claim every cup, drink in result.serving.drinks {
    result.flights.sum(flight => if flight.cup == cup { flight.blob.drops } else { 0 }) == drink.got
  }

  claim every cup, drink in result.serving.drinks {
    result.flights.count(flight => flight.cup == cup)
      == (if result.serving.second_helping?.cup == cup { 2 } else { min(drink.got, 1) })
  }

  // What stays afloat is what's left over.
  claim every drops: Size {
    if drops > 0 {
      without_a_cup(result.flights).count_of(drops) == result.serving.leftovers.count_of(drops)
    }
  }

  serving = serve(cabin.portions(), cups, owed)
  var flights = cabin.blobs.map(blob => Flight { blob, cup: none })
  for cup in 0..cups.size { send(edit flights, serving.first_portion(cup), cup) }
  if serving.second_helping is some(helping) { send(edit flights, helping.drops, helping.cup) }
  Pour { serving, flights }
}

// Portions of the same size are as good as each other. An empty cup finds none.
fn send(edit flights: List<Flight>, drops: Size, cup: Int) {
  at = flights.find_where(flight => flight.cup is none and flight.blob.drops == drops) else return
  flights[at].cup = cup
}

// The drops in each flight that has no cup yet, and 0 for the others.
spec fn without_a_cup(flights: [Flight]) -> [Size] {
  flights.map(flight => if flight.cup is none { Size(flight.blob.drops) } else { Size(0) })
}

pub fn Pour.advance(edit self, seconds: F64) {
  claim @serving == old @serving
  claim @flights.map(flight => (flight.blob.drops, flight.cup))
    == (old @flights).map(flight => (flight.blob.drops, flight.cup))

  @seconds += seconds
  for edit flight in @flights { flight.blob.wobble.advance(seconds, flight.blob.drops, 1.0) }
}

// These two run from 0 to 1, one after the other.
pub fn Pour.flown(self) -> F64 { min(@seconds / flying_seconds, 1.0) }

pub fn Pour.filled(self) -> F64 {
  ((@seconds - flying_seconds) / filling_seconds).clamp(0.0, 1.0)
}

pub fn Pour.has_landed(self) -> Bool { @seconds >= flying_seconds }
