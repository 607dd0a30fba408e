// What the tests of several files build or look at.
import ./blob { Blob, Drops }
import ./geometry { Line, Point, point }
import ./logbook { Entry, Logbook }
import ./serving { Serving }
import ./wobble { Wobble }

pub fn round_blob(drops: Drops, center: Point, velocity: Point = point(40.0, 0.0)) -> Blob {
  Blob { drops, center, velocity, wobble: Wobble.resembling(_ => 1.0) }
}

pub fn upright(x: F64) -> Line { Line { through: point(x, 0.0), normal: point(1.0, 0.0) } }

pub fn amounts(serving: Serving) -> List<Size> { serving.drinks.map(drink => drink.got) }

// Every morning before this one is served exactly.
pub fn logbook_on(morning: Int, seed: Int = 1) -> Logbook {
  var logbook = Logbook { seed }
  for _ in 1..morning {
    (today, _) = logbook.resume() else panic("the tour was dropped")
    logbook.served.push(Entry(today.cups(), 0))
  }

  logbook
}
