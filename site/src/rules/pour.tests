import ./blob { Drops }
import ./breakfast { menu }

// The first breakfast, cut after this many frames.
fn cut_cabin(frames: Int) -> Cabin {
  var cabin = menu[0].set_out()
  for _ in 0..frames { _ = cabin.advance(0.05) }
  cabin.snip()
  cabin
}

fn destinations(pour: Pour) -> List<Int?> { pour.flights.map(flight => flight.cup) }

test "each portion flies to the cup that it's matched with" {
  cabin = cut_cabin(120)
  expect cabin.portions()[0] > cabin.portions()[1]
  expect destinations(Pour(cabin, [40, 10, 70])) == [2, 0]
  expect destinations(Pour(cabin, [120])) == [0, 0]
}

test "equal portions fly to different cups" {
  frames = List.filled_by(200, i => i).first_where(n => cut_cabin(n).portions() == [60, 60])
    else panic("no frame gives halves")
  expect destinations(Pour(cut_cabin(frames), [60, 60])) == [0, 1]
}

// A sip for the cat, with its 120 drops in these portions.
fn cabin_with(portions: [Drops]) -> Cabin {
  uncut = menu[3].set_out()
  var saved = uncut.snapshot()
  saved.blobs = portions.map(drops => Blob { ..uncut.blobs[0], drops })
  uncut.restored(saved) else panic("that isn't 120 drops")
}

test "seconds fly to the same cup as the first portion, and leftovers to none" {
  expect destinations(Pour(cabin_with([10, 42, 12, 56]), [66, 12, 42])) == [0, 2, 1, 0]
  expect destinations(Pour(cabin_with([2, 33, 40, 6, 39]), [40, 40, 40])) == [none, 2, 0, 2, 1]
  expect destinations(Pour(cabin_with([30, 30, 30, 30]), [60, 60])) == [0, 1, 0, none]
  expect destinations(Pour(cabin_with([33, 42, 12, 33]), [66, 12, 42])) == [0, 2, 1, 0]

  // The 60 mustn't be sent in place of the 48 and the 12.
  expect destinations(Pour(cabin_with([12, 48, 60]), [60, 60])) == [1, 1, 0]
}
