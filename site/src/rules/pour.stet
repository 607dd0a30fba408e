// The short show after Serve is pressed, in which each portion flies to its cup.
import ./blob { Blob }
import ./cabin { Cabin }
import ./serving { Serving, fits_cups, serve }

const flying_seconds = 0.9
const filling_seconds = 0.35

// A portion that's left over has no cup.
pub data Flight { blob: Blob, cup: Int? }

pub type Pour {
  pub readonly serving: Serving,
  pub readonly flights: List<Flight>,
  seconds: F64 = 0.0,
}

pub fn Pour.new(cabin: Cabin, cups: [Size], owed: [Int]? = none) -> Pour {
  require fits_cups(owed, cups.size)

  // What's served and what flies are both the juice that was afloat.
  claim result.serving == serve(cabin.portions(), cups, owed)
  claim identical(result.flights.map(flight => flight.blob), cabin.blobs)
  claim result.serving.drinks.sum(drink => drink.got) + result.serving.leftovers.sum()
    == cabin.total_drops

  // Each cup is flown just what its drink holds, as one portion or none, and any seconds.
  claim every flight in result.flights {
    if flight.cup is some(cup) { 0 <= cup < cups.size }
  }

  claim every cup, drink in result.serving.drinks { drops_flown(result.flights, cup) == drink.got }

  claim every cup, drink in result.serving.drinks {
    portions_flown(result.flights, cup)
      == (if result.serving.second_helping?.cup == cup { 2 } else { min(drink.got, 1) })
  }

  // What stays afloat is what's left over.
  claim every drops: Size {
    if drops > 0 {
      without_a_cup(result.flights).count_of(drops) == result.serving.leftovers.count_of(drops)
    }
  }

  serving = serve(cabin.portions(), cups, owed)
  var flights = fly_to_cups(cabin.blobs, serving.first_portions())
  if serving.second_helping is some(helping) { send(edit flights, helping.drops, helping.cup) }
  Pour { serving, flights }
}

// Sends each cup the one portion that's listed for it, or none if that has no drops.
fn fly_to_cups(blobs: [Blob], portions: [Size]) -> List<Flight> {
  spec afloat = blobs.map(blob => Size(blob.drops))
  proved require every drops: Size {
    if drops > 0 { portions.count_of(drops) <= afloat.count_of(drops) }
  }

  claim identical(result.map(flight => flight.blob), blobs)
  claim every flight in result {
    if flight.cup is some(cup) { 0 <= cup < portions.size }
  }

  claim every cup, drops in portions {
    drops_flown(result, cup) == drops and portions_flown(result, cup) == min(drops, 1)
  }

  claim every drops: Size {
    if drops > 0 {
      without_a_cup(result).count_of(drops) == afloat.count_of(drops) - portions.count_of(drops)
    }
  }

  var flights = blobs.map(blob => Flight { blob, cup: none })
  prove without_a_cup(flights) == afloat
  for cup, portion in portions {
    invariant identical(flights.map(flight => flight.blob), blobs)
    invariant every drops: Size {
      if drops > 0 {
        without_a_cup(flights).count_of(drops)
          == afloat.count_of(drops) - portions[..cup].count_of(drops)
      }
    }

    invariant every i, other in portions {
      drops_flown(flights, i) == (if i < cup { other } else { 0 })
        and portions_flown(flights, i) == (if i < cup { min(other, 1) } else { 0 })
    }

    prove portions[..cup].count_of(portion) < portions.count_of(portion)
    if portion > 0 { send(edit flights, portion, cup) }
  }

  flights
}

// Portions of the same size are as good as each other.
fn send(edit flights: List<Flight>, drops: Size, cup: Int) {
  proved require drops > 0 and without_a_cup(flights).count_of(drops) > 0
  claim identical(flights.map(flight => flight.blob), (old flights).map(flight => flight.blob))
  claim every i, flight in flights { flight.cup == (old flights)[i].cup or flight.cup == cup }
  claim every other: Int {
    drops_flown(flights, other)
        == drops_flown(old flights, other) + (if other == cup { drops } else { 0 })
      and portions_flown(flights, other)
        == portions_flown(old flights, other) + (if other == cup { 1 } else { 0 })
  }

  claim every size: Size {
    if size > 0 {
      without_a_cup(flights).count_of(size)
        == without_a_cup(old flights).count_of(size) - (if size == drops { 1 } else { 0 })
    }
  }

  prove without_a_cup(flights).has(drops)
  at = flights.find_where(flight => flight.cup is none and flight.blob.drops == drops) else return
  flights[at].cup = cup
}

spec fn drops_flown(flights: [Flight], cup: Int) -> Int {
  flights.sum(flight => if flight.cup == cup { flight.blob.drops } else { 0 })
}

spec fn portions_flown(flights: [Flight], cup: Int) -> Int {
  flights.count(flight => flight.cup == cup)
}

// The drops in each flight that has no cup yet, and 0 for the others.
spec fn without_a_cup(flights: [Flight]) -> [Size] {
  flights.map(flight => if flight.cup is none { Size(flight.blob.drops) } else { Size(0) })
}

pub fn Pour.advance(edit self, seconds: F64) {
  claim @serving == old @serving
  claim @flights.map(flight => (flight.blob.drops, flight.cup))
    == (old @flights).map(flight => (flight.blob.drops, flight.cup))

  @seconds += seconds
  for edit flight in @flights { flight.blob.wobble.advance(seconds, flight.blob.drops, 1.0) }
}

// These two run from 0 to 1, one after the other.
pub fn Pour.flown(self) -> F64 { min(@seconds / flying_seconds, 1.0) }

pub fn Pour.filled(self) -> F64 {
  ((@seconds - flying_seconds) / filling_seconds).clamp(0.0, 1.0)
}

pub fn Pour.has_landed(self) -> Bool { @seconds >= flying_seconds }
