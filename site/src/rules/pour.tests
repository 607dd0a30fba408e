import ./breakfast { menu }

// The first breakfast, cut after this many frames.
fn cut_cabin(frames: Int) -> Cabin {
  var cabin = menu[0].set_out()
  for _ in 0..frames { _ = cabin.advance(0.05) }
  cabin.snip()
  cabin
}

fn destinations(pour: Pour) -> List<Int?> { pour.flights.map(flight => flight.cup) }

test "each portion flies to the cup that it's matched with" {
  cabin = cut_cabin(120)
  expect cabin.portions()[0] > cabin.portions()[1]
  expect destinations(Pour(cabin, [40, 10, 70])) == [2, 0]
  expect destinations(Pour(cabin, [120])) == [0, none]
}

test "equal portions fly to different cups" {
  frames = List.filled_by(200, i => i).first_where(n => cut_cabin(n).portions() == [60, 60])
    else panic("no frame gives halves")
  expect destinations(Pour(cut_cabin(frames), [60, 60])) == [0, 1]
}
